// The way that a cable goes from one port to another, and how long that is.
//
// A cable leaves its port sideways, for the rack's channel of its kind. It stays in that channel if
// its other end is in the same rack. Otherwise it climbs to the tray of its kind, and comes down
// the other rack's channel. It only turns at right angles.
import ./route_rules
import ./site { Connection, Device, End, Kind, Rack, Side, Site, Spot, device_width }
import ./units { Length, millimeter, slot_height }

// The part of a device's face that its ports are spread across.
const panel_width = 440 * millimeter

// x runs along the row, y up from the bottom of slot 1, and z back from the racks' fronts.
data Point { x: Int, y: Int, z: Int }

pub data Channel { rack: Size, side: Side }

pub data Route { from: Channel, to: Channel, tray: Kind?, length: Int }

// The measurements that every route needs, worked out once.
pub type Row { centers: List<Int>, top: Int, tray_depth: Int }

pub spec fn Row.measures(self, racks: [Rack]) -> Bool {
  @centers.size == racks.size
    and (every i in 0..racks.size { @centers[i] == route_rules.middle(racks, i) })
    and @top == route_rules.most_slots(racks) * slot_height
    and @tray_depth == route_rules.least_depth(racks) / 2
}

pub fn Row.new(site: Site) -> Row {
  claim result.measures(site.racks)

  var centers = List<Int>(), edge = 0
  for rack in site.racks {
    centers.push(edge + rack.gap + rack.width / 2)
    edge += rack.gap + rack.width
  }

  tallest = site.racks.max_by(rack => rack.slots) else panic("a site has a rack")
  shallowest = site.racks.min_by(rack => rack.depth) else panic("a site has a rack")
  Row { centers, top: tallest.slots * slot_height, tray_depth: shallowest.depth / 2 }
}

pub fn channel_side(rack: Rack, kind: Kind) -> Side {
  if kind == :power { rack.power_side } else if rack.power_side == :left { :right } else { :left }
}

pub fn Row.route(self, site: Site, spots: [Spot], connection: Connection) -> Route {
  claim if @measures(site.racks) { route_rules.is_right_route(site, spots, connection, result) }

  // No route is a shortcut: it's at least as long as the ports are apart along the three axes.
  claim result.length
    >= distance(@port_point(site, spots, connection.from), @port_point(site, spots, connection.to))

  kind = site.kind(connection)
  from = channel_for(site, spots, connection.from, kind)
  to = channel_for(site, spots, connection.to, kind)
  start = @port_point(site, spots, connection.from)
  end = @port_point(site, spots, connection.to)
  entry = @channel_point(site, from, connection.from, start.y)
  exit = @channel_point(site, to, connection.to, end.y)
  prove if @measures(site.racks) {
    is_lead(start, entry, route_rules.lead(site, spots, connection.from, kind))
  }

  prove if @measures(site.racks) {
    is_lead(end, exit, route_rules.lead(site, spots, connection.to, kind))
  }

  leads = distance(start, entry) + distance(exit, end)
  if from.rack == to.rack {
    return Route { from, to, tray: none, length: leads + distance(entry, exit) }
  }

  y = @top + site.tray_height(kind)
  up = Point { x: entry.x, y, z: @tray_depth }
  down = Point { x: exit.x, y, z: @tray_depth }
  overhead = distance(entry, up) + distance(up, down) + distance(down, exit)
  Route { from, to, tray: kind, length: leads + overhead }
}

spec fn is_lead(port: Point, corner: Point, lead: route_rules.Lead) -> Bool {
  lead.length == (port.x - corner.x).abs() + (port.z - corner.z).abs()
    and lead.along == corner.x
    and lead.height == corner.y
    and lead.depth == corner.z
}

fn channel_for(site: Site, spots: [Spot], end: End, kind: Kind) -> Channel {
  rack = spots[end.device].rack
  Channel { rack, side: channel_side(site.racks[rack], kind) }
}

fn distance(a: Point, b: Point) -> Int { (a.x - b.x).abs() + (a.y - b.y).abs() + (a.z - b.z).abs() }

// A port is halfway up its device, in the middle of its place on the face.
fn Row.port_point(self, site: Site, spots: [Spot], end: End) -> Point {
  device = site.devices[end.device]
  port = device.ports[end.port]
  spot = spots[end.device]
  across = (2 * port.place + 1) * panel_width / (2 * device.places(port.face)) - panel_width / 2
  y = (spot.slot - 1) * slot_height + device.height * slot_height / 2
  center = @centers[spot.rack]
  match port.face {
    :front => Point { x: center + across, y, z: 0 }
    :rear => Point { x: center - across, y, z: rear_depth(device, site.racks[spot.rack]) }
  }
}

fn rear_depth(device: Device, rack: Rack) -> Length {
  match device.depth {
    :exactly(depth) => depth
    :full => rack.depth
    :unstated => panic("a device with a cable on its rear has a depth")
  }
}

// Where an end's cable meets its channel: at the rack's front or rear corner, midway between the
// devices and the rack's side.
fn Row.channel_point(self, site: Site, channel: Channel, end: End, y: Int) -> Point {
  rack = site.racks[channel.rack]
  reach = (rack.width + device_width) / 4
  x = @centers[channel.rack] + if channel.side == :left { -reach } else { reach }
  Point { x, y, z: if site.port(end).face == :front { 0 } else { rack.depth } }
}
