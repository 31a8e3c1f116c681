// The way that a cable goes from one port to another, and how long that is.
//
// A cable leaves its port sideways, for the rack's channel of its kind. It stays in that channel if
// its other end is in the same rack. Otherwise it climbs to the tray of its kind, and comes down
// the other rack's channel, or leaves by an end of the row for an outside place. It only turns at
// right angles.
import ./route_rules
import ./site {
  Connection, Device, DevicePort, Kind, OutsidePlace, Rack, Side, Site, Spot, device_width,
}
import ./units { Length, millimeter, slot_height }

// The part of a device's face that its ports are spread across.
const panel_width = 440 * millimeter

// x runs along the row, y up from the bottom of slot 1, and z back from the racks' fronts.
data Point { x: Int, y: Int, z: Int }

pub data Channel { rack: Size, side: Side }

// An end that's outside has no channel.
pub data Route { from: Channel?, to: Channel?, tray: Kind?, length: Int }

// The measurements that every route needs, worked out once.
pub type Row { centers: List<Int>, left_end: Int, right_end: Int, top: Int, tray_depth: Int }

pub spec fn Row.measures(self, racks: [Rack]) -> Bool {
  @centers.size == racks.size
    and (every i in 0..racks.size { @centers[i] == route_rules.middle(racks, i) })
    and @left_end == route_rules.row_end(racks, :left)
    and @right_end == route_rules.row_end(racks, :right)
    and @top == route_rules.most_slots(racks) * slot_height
    and @tray_depth == route_rules.least_depth(racks) / 2
}

pub fn Row.new(site: Site) -> Row {
  claim result.measures(site.racks)

  var centers = List<Int>(), edge = 0
  for rack in site.racks {
    centers.push(edge + rack.gap + rack.width / 2)
    edge += rack.gap + rack.width
  }

  tallest = site.racks.max_by(rack => rack.slots) else panic("a site has a rack")
  shallowest = site.racks.min_by(rack => rack.depth) else panic("a site has a rack")
  Row {
    centers,
    left_end: site.racks[0].gap,
    right_end: edge,
    top: tallest.slots * slot_height,
    tray_depth: shallowest.depth / 2,
  }
}

pub fn channel_side(rack: Rack, kind: Kind) -> Side {
  if kind == :power { rack.power_side } else if rack.power_side == :left { :right } else { :left }
}

pub fn Row.route(self, site: Site, spots: [Spot], connection: Connection) -> Route {
  claim if @measures(site.racks) { route_rules.is_right_route(site, spots, connection, result) }

  kind = site.kind(connection)
  match (connection.from, connection.to) {
    (:device(from), :device(to)) => @between_devices(site, spots, from, to, kind)
    (:device(from), :outside(to)) => {
      (channel, length) = @way_out(site, spots, from, site.outside_places[to.place], kind)
      Route { from: channel, to: none, tray: kind, length }
    }
    (:outside(from), :device(to)) => {
      (channel, length) = @way_out(site, spots, to, site.outside_places[from.place], kind)
      Route { from: none, to: channel, tray: kind, length }
    }
    (:outside(_), :outside(_)) => panic("a connection has a device at one end")
  }
}

fn Row.between_devices(
  self,
  site: Site,
  spots: [Spot],
  first: DevicePort,
  last: DevicePort,
  kind: Kind,
) -> Route {
  // No route is a shortcut: it's at least as long as the ports are apart along the three axes.
  claim result.length >= distance(@port_point(site, spots, first), @port_point(site, spots, last))

  from = channel_for(site, spots, first, kind)
  to = channel_for(site, spots, last, kind)
  start = @port_point(site, spots, first)
  end = @port_point(site, spots, last)
  entry = @channel_point(site, from, first, start.y)
  exit = @channel_point(site, to, last, end.y)
  prove if @measures(site.racks) {
    is_lead(start, entry, route_rules.lead(site, spots, first, kind))
  }

  prove if @measures(site.racks) {
    is_lead(end, exit, route_rules.lead(site, spots, last, kind))
  }

  leads = distance(start, entry) + distance(exit, end)
  if from.rack == to.rack {
    return Route { from, to, tray: none, length: leads + distance(entry, exit) }
  }

  up = @tray_point(site, kind, entry.x)
  down = @tray_point(site, kind, exit.x)
  overhead = distance(entry, up) + distance(up, down) + distance(down, exit)
  Route { from, to, tray: kind, length: leads + overhead }
}

// Returns the channel that a cable takes from a port to an outside place, and its whole length.
fn Row.way_out(
  self,
  site: Site,
  spots: [Spot],
  port: DevicePort,
  place: OutsidePlace,
  kind: Kind,
) -> (Channel, Int) {
  channel = channel_for(site, spots, port, kind)
  start = @port_point(site, spots, port)
  entry = @channel_point(site, channel, port, start.y)
  up = @tray_point(site, kind, entry.x)
  exit = @tray_point(site, kind, if place.side == :left { @left_end } else { @right_end })
  (channel, distance(start, entry) + distance(entry, up) + distance(up, exit) + place.distance)
}

fn Row.tray_point(self, site: Site, kind: Kind, x: Int) -> Point {
  Point { x, y: @top + site.tray_height(kind), z: @tray_depth }
}

spec fn is_lead(port: Point, corner: Point, lead: route_rules.Lead) -> Bool {
  lead.length == (port.x - corner.x).abs() + (port.z - corner.z).abs()
    and lead.along == corner.x
    and lead.height == corner.y
    and lead.depth == corner.z
}

fn channel_for(site: Site, spots: [Spot], end: DevicePort, kind: Kind) -> Channel {
  rack = spots[end.device].rack
  Channel { rack, side: channel_side(site.racks[rack], kind) }
}

fn distance(a: Point, b: Point) -> Int { (a.x - b.x).abs() + (a.y - b.y).abs() + (a.z - b.z).abs() }

// A port is halfway up its device, in the middle of its place on the face.
fn Row.port_point(self, site: Site, spots: [Spot], end: DevicePort) -> Point {
  device = site.devices[end.device]
  port = device.ports[end.port]
  spot = spots[end.device]
  across = (2 * port.place + 1) * panel_width / (2 * device.places(port.face)) - panel_width / 2
  y = (spot.slot - 1) * slot_height + device.height * slot_height / 2
  center = @centers[spot.rack]
  match port.face {
    :front => Point { x: center + across, y, z: 0 }
    :rear => Point { x: center - across, y, z: rear_depth(device, site.racks[spot.rack]) }
  }
}

fn rear_depth(device: Device, rack: Rack) -> Length {
  match device.depth {
    :exactly(depth) => depth
    :full => rack.depth
    :unstated => panic("a device with a cable on its rear has a depth")
  }
}

// Where an end's cable meets its channel: at the rack's front or rear corner, midway between the
// devices and the rack's side.
fn Row.channel_point(self, site: Site, channel: Channel, end: DevicePort, y: Int) -> Point {
  rack = site.racks[channel.rack]
  reach = (rack.width + device_width) / 4
  x = @centers[channel.rack] + if channel.side == :left { -reach } else { reach }
  Point { x, y, z: if site.port(end).face == :front { 0 } else { rack.depth } }
}
