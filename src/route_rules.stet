// What a route has to be, as README.md's "How a route is measured" says.
//
// Only claims use this. It calls none of the router's code, so that one slip can't change both.
import ./route { Channel, Route }
import ./site { Connection, End, Kind, Site, Spot }

// Everything that the connection refers to exists.
pub spec fn is_placed(site: Site, spots: [Spot], connection: Connection) -> Bool {
  connection.cable_type < site.cable_types.size
    and has_spot(site, spots, connection.from)
    and has_spot(site, spots, connection.to)
}

spec fn has_spot(site: Site, spots: [Spot], end: End) -> Bool {
  end.device < site.devices.size
    and end.port < site.devices[end.device].ports.size
    and end.device < spots.size
    and spots[end.device].rack < site.racks.size
}

// It uses the channels of its devices' racks, and the tray of its kind just if those differ.
pub spec fn is_right_route(
  site: Site,
  spots: [Spot],
  connection: Connection,
  route: Route,
) -> Bool {
  if not is_placed(site, spots, connection) { return false }
  kind = site.cable_types[connection.cable_type].kind
  from = spots[connection.from.device].rack
  to = spots[connection.to.device].rack
  is_channel_for(site, from, kind, route.from)
    and is_channel_for(site, to, kind, route.to)
    and (if from == to { route.tray is none } else { route.tray == kind })
}

spec fn is_channel_for(site: Site, rack: Size, kind: Kind, channel: Channel) -> Bool {
  rack < site.racks.size
    and channel.rack == rack
    and (channel.side == site.racks[rack].power_side) == (kind == :power)
}
