// The room that's left in the racks once the devices with fixed slots are in.
import ./site { Device, Rack, Site, Spot }
import ./units { Slots, length_text, weight_text }

// A stretch of free slots in one rack. It ends at a fixed device or at the end of the rack.
pub data Bay { rack: Size, first: Slots, size: Int }

pub data Room {
  bays: List<Bay>,
  spare_weight: List<Int>,  // For each rack, in grams.
  loose: List<Size>,        // The devices that still need a place.
}

// For each bay, the devices in it.
pub type Shares = List<List<Size>>

// Why the equipment can't go in the racks.
pub data NoFit { reason: Text }

pub fn Room.new(site: Site) -> Room {
  var room = Room { bays: [], spare_weight: [], loose: [] }
  for rack in 0..site.racks.size { room.add_rack(site, rack) }
  for index, device in site.devices {
    if device.pin is not :at(_) { room.loose.push(index) }
  }

  room
}

// Whether a device may go in a rack, leaving aside how full the rack is.
pub fn may_go_in(site: Site, device: Device, rack: Size) -> Bool {
  if device.depth is :exactly(depth) and depth > site.racks[rack].depth { return false }
  match device.pin {
    :anywhere => true
    :in_rack(pinned) => pinned == rack
    :at(spot) => spot.rack == rack
  }
}

fn Room.add_rack(edit self, site: Site, index: Size) {
  rack = site.racks[index]
  var holders = List<Size?>.filled(rack.slots, none), weight = 0
  for number, device in site.devices {
    :at(spot) = device.pin else continue
    if spot.rack != index { continue }
    check_size(device, rack, spot)
    for slot in spot.slot..spot.slot + device.height {
      if holders[slot - 1] is some(holder) {
        both = "{site.devices[holder].name} and {device.name}"
        fail NoFit { reason: "{both} are both fixed in slot {slot} of rack {rack.name}" }
      }

      holders[slot - 1] = number
    }

    weight += device.weight
  }

  if weight > rack.weight_limit {
    excess = "{weight_text(weight)}, and its limit is {weight_text(rack.weight_limit)}"
    fail NoFit { reason: "the devices fixed in rack {rack.name} weigh {excess}" }
  }

  @spare_weight.push(rack.weight_limit - weight)
  var first = 1
  for stretch in holders.split_where(holder => holder is not none) {
    if not stretch.is_empty() { @bays.push(Bay { rack: index, first, size: stretch.size }) }
    first += stretch.size + 1
  }
}

fn check_size(device: Device, rack: Rack, spot: Spot) {
  if spot.slot + device.height - 1 > rack.slots {
    fail NoFit { reason: "{device.name} would stick out of the top of rack {rack.name}" }
  }

  if device.depth is :exactly(depth) and depth > rack.depth {
    depths = "{length_text(depth)} deep, and rack {rack.name} is {length_text(rack.depth)}"
    fail NoFit { reason: "{device.name} is {depths}" }
  }
}
