// Shares out whole groups of devices among the racks, where a group is joined by cables that are
// too short to go between racks.
//
// If the racks are full, the search can seldom bring together a group that it has split, since that
// takes many devices changing racks at once.
import graph
import random
import ./fit
import ./room { Room, may_go_in }
import ./route { Row }
import ./score
import ./site { Connection, Device, Site, Spot }
import ./units { Grams, Slots }

// `merged` stands for all the members at once, so it may go in just the racks that they all can.
// From the racks in `too_far`, some member's outside cable can't reach.
pub data Group { members: List<Size>, merged: Device, too_far: List<Size> }

// Where in their racks the ends of a cable are tried. One that can't go between racks from the top
// never can. One that can't from the bottom may, but few devices can be high enough for that.
pub type Level = top | bottom

// Puts each device in a group, which may be of just itself. Returns none if a cable doesn't reach
// in any racks, or if no rack could hold some group.
pub fn find(site: Site, level: Level) -> List<Group>? {
  var gauge = Gauge(site)
  var joined = graph.UnionFind.new(), too_far = site.devices.map(_ => List<Size>())
  for connection in site.connections {
    match (connection.from, connection.to) {
      (:device(start), :device(end)) => {
        pairs = gauge.racks_in_reach(connection, (start.device, end.device), level)
        if pairs.is_empty() { return none }
        if pairs.all(((from, to)) => from == to) { _ = joined.union(start.device, end.device) }
      }
      // An outside cable joins no devices, but it may rule out some racks for the one that it has.
      (:device(end), :outside(_)) | (:outside(_), :device(end)) =>
        too_far[end.device].append(try gauge.racks_too_far(connection, end.device))
      (:outside(_), :outside(_)) => panic("a connection has a device at one end")
    }
  }

  devices = List.filled_by(site.devices.size, i => Size(i))
  var groups = List<Group>()
  for _, members in devices.group_by(device => joined.find(device)) {
    groups.push(Group {
      members,
      merged: try merge(members.map(i => site.devices[i])),
      too_far: members.flat_map(i => too_far[i]),
    })
  }

  groups
}

// Tries one cable at a time. Measuring a route takes a whole layout, but reads only the spots of
// the cable's own devices. So just those are set for each try, and the rest of `spots` means
// nothing.
type Gauge { site: read Site, row: Row, spots: List<Spot> }

fn Gauge.new(site: Site) -> Gauge {
  Gauge { site, row: Row(site), spots: List.filled(site.devices.size, Spot { rack: 0, slot: 1 }) }
}

// `placed` has each of the connection's devices, with the spot to try it in.
fn Gauge.reaches(edit self, connection: Connection, placed: [(Size, Spot)]) -> Bool {
  for (device, spot) in placed { @spots[device] = spot }
  score.of_connection(@site, @row, @spots, connection).shortfall == 0
}

// The pairs of racks that a connection's ends could be in. In one rack its devices are tried in the
// same place, so a cable that doesn't reach there never will.
fn Gauge.racks_in_reach(
  edit self,
  connection: Connection,
  devices: (Size, Size),
  level: Level,
) -> List<(Size, Size)> {
  var pairs = List<(Size, Size)>()
  for from in spots_at(@site, @site.devices[devices.0], level) {
    for to in spots_at(@site, @site.devices[devices.1], level) {
      if @reaches(connection, [(devices.0, from), (devices.1, to)]) {
        pairs.push((from.rack, to.rack))
      }
    }
  }

  pairs
}

// The racks that a device's outside cable can't reach from, even at the top. Returns none if that's
// all that it may go in.
fn Gauge.racks_too_far(edit self, connection: Connection, device: Size) -> List<Size>? {
  tops = spots_at(@site, @site.devices[device], :top)
  short = tops.filter(top => not @reaches(connection, [(device, top)]))
  if short.size == tops.size { none } else { short.map(top => top.rack) }
}

// A spot in each rack that the device may go in.
fn spots_at(site: Site, device: Device, level: Level) -> List<Spot> {
  var spots = List<Spot>()
  for index, rack in site.racks {
    if device.height > rack.slots or not may_go_in(site, device, index) { continue }
    slot = if level == :top { rack.slots - device.height + 1 } else { 1 }
    spots.push(Spot { rack: index, slot })
  }

  spots
}

// Returns none if no rack could hold them all.
fn merge(members: [Device]) -> Device? {
  var merged = Device {
    name: members[0].name,
    height: try Slots.of(members.sum(member => Int(member.height))),
    weight: try Grams.of(members.sum(member => Int(member.weight))),
  }

  depths = members.filter_map(member => if member.depth is :exactly(depth) { depth } else { none })
  if depths.max() is some(deepest) { merged.depth = :exactly(deepest) }
  for member in members {
    rack = match member.pin {
      :anywhere => continue
      :in_rack(pinned) => pinned
      :at(spot) => spot.rack
    }

    if merged.pin is :in_rack(other) and other != rack { return none }
    merged.pin = :in_rack(rack)
  }

  merged
}

// Returns the site with each group pinned to a rack that has the slots and strength for it. Where
// there are several ways to do that, `rng` picks one. It fails with NoFit if it finds none.
//
// A rack that's too far for a group is only a hint to the fit, so a very tight one may still use
// it. That just wastes an attempt, since the search drops any in which a cable is left short.
pub fn pin_to_racks(site: Site, groups: [Group], edit rng: random.Rng) -> Site {
  merged = Site { racks: site.racks, devices: groups.map(group => group.merged) }
  var room = Room(merged), barred = Set<(Size, Size)>(), pinned = copy site
  for index, group in groups { barred.extend(group.too_far.map(rack => (index, rack))) }
  rng.shuffle(edit room.loose)
  for bay, share in fit.share_out_with(merged, room, fit.Hints { order: room.loose, barred }) {
    for member in share.flat_map(group => groups[group].members) {
      edit device = pinned.devices[member]
      if device.pin == :anywhere { device.pin = :in_rack(room.bays[bay].rack) }
    }
  }

  pinned
}
