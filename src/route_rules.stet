// What a route has to be, as README.md's "How a route is measured" says, in micrometers.
//
// Only claims use this. It shares no function or constant with the router, so that one slip can't
// change both. The router joins up points, and this adds up the legs that a technician would.
import ./route { Channel, Route }
import ./site {
  Connection, Device, DevicePort, End, Kind, OutsidePlace, Port, Rack, Side, Site, Spot,
}

const slot_pitch = 44_450
const ports_width = 440_000
const nineteen_inches = 482_600

// Everything that the connection refers to exists, a rear port's depth is known, and at least one
// end is on a device.
pub spec fn is_placed(site: Site, spots: [Spot], connection: Connection) -> Bool {
  connection.cable_type < site.cable_types.size
    and is_known(site, spots, connection.from)
    and is_known(site, spots, connection.to)
    and (connection.from is :device(_) or connection.to is :device(_))
}

spec fn is_known(site: Site, spots: [Spot], end: End) -> Bool {
  match end {
    :device(at) => has_spot(site, spots, at)
    :outside(at) => at.place < site.outside_places.size
  }
}

spec fn has_spot(site: Site, spots: [Spot], end: DevicePort) -> Bool {
  end.device < site.devices.size
    and end.port < site.devices[end.device].ports.size
    and end.device < spots.size
    and spots[end.device].rack < site.racks.size
    and places_beside(site.devices[end.device], site.devices[end.device].ports[end.port]) > 0
    and (if site.devices[end.device].ports[end.port].face == :rear {
      site.devices[end.device].depth != :unstated
    })
}

spec fn places_beside(device: Device, port: Port) -> Int {
  if port.face == :front { device.front_places } else { device.rear_places }
}

// It uses the channels of its devices' racks, and the tray of its kind just if it leaves a rack.
// Its length is that of all its legs.
pub spec fn is_right_route(
  site: Site,
  spots: [Spot],
  connection: Connection,
  route: Route,
) -> Bool {
  if not is_placed(site, spots, connection) { return false }
  kind = site.cable_types[connection.cable_type].kind
  is_channel_for(site, spots, connection.from, kind, route.from)
    and is_channel_for(site, spots, connection.to, kind, route.to)
    and (if is_in_one_rack(spots, connection) { route.tray is none } else { route.tray == kind })
    and route.length == length(site, spots, connection)
}

spec fn is_in_one_rack(spots: [Spot], connection: Connection) -> Bool {
  connection.from is :device(from)
    and connection.to is :device(to)
    and from.device < spots.size
    and to.device < spots.size
    and spots[from.device].rack == spots[to.device].rack
}

spec fn is_channel_for(site: Site, spots: [Spot], end: End, kind: Kind, used: Channel?) -> Bool {
  require is_known(site, spots, end)

  :device(at) = end else return used is none
  rack = spots[at.device].rack
  used is some(channel)
    and channel.rack == rack
    and (channel.side == site.racks[rack].power_side) == (kind == :power)
}

pub spec fn length(site: Site, spots: [Spot], connection: Connection) -> Int {
  require is_placed(site, spots, connection)

  kind = site.cable_types[connection.cable_type].kind
  match (connection.from, connection.to) {
    (:device(from), :device(to)) => length_between(site, spots, from, to, kind)
    (:device(port), :outside(far)) | (:outside(far), :device(port)) =>
      length_out(site, spots, port, site.outside_places[far.place], kind)
    (:outside(_), :outside(_)) => 0  // Such a connection isn't placed.
  }
}

pub spec fn length_between(
  site: Site,
  spots: [Spot],
  from: DevicePort,
  to: DevicePort,
  kind: Kind,
) -> Int {
  require has_spot(site, spots, from), has_spot(site, spots, to)

  a = lead(site, spots, from, kind)
  b = lead(site, spots, to, kind)
  if spots[from.device].rack == spots[to.device].rack {
    return a.length + (a.height - b.height).abs() + (a.depth - b.depth).abs() + b.length
  }

  a.length + climb(site, a, kind) + (a.along - b.along).abs() + climb(site, b, kind) + b.length
}

pub spec fn length_out(
  site: Site,
  spots: [Spot],
  from: DevicePort,
  place: OutsidePlace,
  kind: Kind,
) -> Int {
  require has_spot(site, spots, from)

  a = lead(site, spots, from, kind)
  a.length
    + climb(site, a, kind)
    + (a.along - row_end(site.racks, place.side)).abs()
    + place.distance
}

// The part of a cable from its port to its channel, and where it meets that channel.
pub spec data Lead { length: Int, along: Int, height: Int, depth: Int }

pub spec fn lead(site: Site, spots: [Spot], end: DevicePort, kind: Kind) -> Lead {
  require has_spot(site, spots, end)

  device = site.devices[end.device]
  port = device.ports[end.port]
  spot = spots[end.device]
  rack = site.racks[spot.rack]
  is_front = port.face == :front
  goes_left = (kind == :power) == (rack.power_side == :left)

  // The first of these is measured as you face the port, and the second from the rack's middle.
  from_left = (2 * port.place + 1) * ports_width / (2 * places_beside(device, port))
  channel = nineteen_inches / 2 + (rack.width - nineteen_inches).floor_div(4)
  past_ports = if goes_left == is_front { from_left } else { ports_width - from_left }
  sideways = past_ports + channel - ports_width / 2
  backward = if not is_front and device.depth is :exactly(depth) { rack.depth - depth } else { 0 }
  Lead {
    length: sideways.abs() + backward.abs(),
    along: middle(site.racks, spot.rack) + if goes_left { -channel } else { channel },
    height: (2 * (spot.slot - 1) + device.height) * (slot_pitch / 2),
    depth: if is_front { 0 } else { rack.depth },
  }
}

// From the end of a lead up to the tray's height, and then forward or back to the tray.
spec fn climb(site: Site, from: Lead, kind: Kind) -> Int {
  above = if kind == :power { site.power_tray } else { site.data_tray }
  (most_slots(site.racks) * slot_pitch + above - from.height).abs()
    + (least_depth(site.racks) / 2 - from.depth).abs()
}

// How far along the row the middle of a rack is.
pub spec fn middle(racks: [Rack], index: Int) -> Int {
  require 0 <= index < racks.size

  racks[..index].sum(rack => rack.gap + rack.width) + racks[index].gap + racks[index].width / 2
}

// How far along the row the outer side of its first or last rack is.
pub spec fn row_end(racks: [Rack], side: Side) -> Int {
  first = racks.first() else return 0
  if side == :left { Int(first.gap) } else { racks.sum(rack => rack.gap + rack.width) }
}

pub proof fn middles_are_apart(racks: [Rack], first: Int, last: Int) {
  require 0 <= first < last < racks.size
  claim middle(racks, last) - middle(racks, first)
    >= racks[first].width / 2
      + racks[first + 1..last].sum(rack => rack.gap + rack.width)
      + racks[last].gap
      + racks[last].width / 2
}

pub spec fn most_slots(racks: [Rack]) -> Int {
  claim every rack in racks { rack.slots <= result }
  claim racks.size == 0 or any rack in racks { rack.slots == result }

  last = racks.last() else return 0
  max(most_slots(racks[..racks.size - 1]), Int(last.slots))
}

pub spec fn least_depth(racks: [Rack]) -> Int {
  claim every rack in racks { rack.depth >= result }
  claim racks.size == 0 or any rack in racks { rack.depth == result }

  last = racks.last() else return 0
  if racks.size == 1 { return last.depth }
  min(least_depth(racks[..racks.size - 1]), Int(last.depth))
}
