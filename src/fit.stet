// Finds some way to share the loose devices among the bays, with no thought for cables.
//
// This is bin packing, by slots and by weight at once, so it can't always be settled quickly.
import ./room { NoFit, Room, Shares, may_go_in }
import ./site { Site }
import ./tight_fit
import ./units { weight_text }

// After this many, backtracking hands over to tight_fit.
const max_placements = 2_000_000

// How backtracking should go about it. A fit that disregards these is still a safe one, so they
// aren't passed on to tight_fit, and a caller that cares about them has to judge the result.
pub data Hints {
  order: List<Size>,                  // The loose devices. The first get the first choice of bays.
  barred: Set<(Size, Size)> = Set(),  // Devices, each with a rack that isn't worth trying for it.
}

pub fn share_out(site: Site, room: Room) -> Shares {
  tallest_first =
    room.loose.sorted_by(device => { (-site.devices[device].height, -site.devices[device].weight) })

  share_out_with(site, room, Hints { order: tallest_first })
}

pub fn share_out_with(site: Site, room: Room, hints: Hints) -> Shares {
  var packer = Packer.new(room, hints.barred)
  check_each_device(site, room, packer)
  check_totals(site)
  match packer.place_all(site, room, hints.order) {
    :placed => take packer.shares
    :impossible => fail NoFit {
      reason: "every way to share out the devices leaves a rack short of slots or overloaded",
    }
    :gave_up => tight_fit.share_out(site, room) else fail NoFit {
      reason: "the search found no way to fit the devices, though it couldn't try them all",
    }
  }
}

fn check_each_device(site: Site, room: Room, empty: Packer) {
  for index in room.loose {
    device = site.devices[index]
    if not (any bay in 0..room.bays.size { empty.has_room(site, room, index, bay) }) {
      size = "{device.height}U, {weight_text(device.weight)}"
      fail NoFit {
        reason: "no rack open to {device.name} ({size}) has the slots, depth and strength for it",
      }
    }
  }
}

fn check_totals(site: Site) {
  height = site.devices.sum(device => Int(device.height))
  slots = site.racks.sum(rack => Int(rack.slots))
  if height > slots {
    fail NoFit { reason: "the devices need {height}U, and the racks have {slots}U" }
  }

  weight = site.devices.sum(device => Int(device.weight))
  limit = site.racks.sum(rack => Int(rack.weight_limit))
  if weight > limit {
    fail NoFit {
      reason: "the devices weigh {weight_text(weight)}, and the racks hold {weight_text(limit)}",
    }
  }
}

type Outcome = placed | impossible | gave_up

type Packer {
  shares: Shares,
  free_slots: List<Int>,    // For each bay.
  spare_weight: List<Int>,  // For each rack.
  barred: Set<(Size, Size)>,
  placements: Int = 0,
}

fn Packer.new(room: Room, barred: Set<(Size, Size)>) -> Packer {
  Packer {
    shares: room.bays.map(_ => List<Size>()),
    free_slots: room.bays.map(bay => bay.size),
    spare_weight: room.spare_weight,
    barred,
  }
}

fn Packer.has_room(self, site: Site, room: Room, index: Size, bay: Size) -> Bool {
  device = site.devices[index]
  rack = room.bays[bay].rack
  device.height <= @free_slots[bay]
    and device.weight <= @spare_weight[rack]
    and may_go_in(site, device, rack)
    and not @barred.has((index, rack))
}

// Tries every bay for every device, by backtracking.
fn Packer.place_all(edit self, site: Site, room: Room, devices: [Size]) -> Outcome {
  index = devices.first() else return :placed
  device = site.devices[index]
  for bay in 0..room.bays.size {
    if not @has_room(site, room, index, bay) { continue }
    if @placements >= max_placements { return :gave_up }
    @placements += 1

    rack = room.bays[bay].rack
    @shares[bay].push(index)
    @free_slots[bay] -= device.height
    @spare_weight[rack] -= device.weight
    outcome = @place_all(site, room, devices[1..])
    if outcome != :impossible { return outcome }

    _ = @shares[bay].pop()
    @free_slots[bay] += device.height
    @spare_weight[rack] += device.weight
  }

  :impossible
}
