// The rules for where devices may go. A layout is a Spot for each of the site's devices.
//
// The searches only propose layouts. `obeys_rules` has the last word, and shares no code with them.
import ./site { Device, Rack, Site, Spot }

pub spec fn is_safe(site: Site, spots: [Spot]) -> Bool {
  spots.size == site.devices.size
    and (every i in 0..spots.size { is_mounted(site.racks, site.devices[i], spots[i]) })
    and (every i in 0..spots.size {
      every j in 0..i {
        is_apart(spots[i], site.devices[i].height, spots[j], site.devices[j].height)
      }
    })
    and (every rack in 0..site.racks.size {
      total_weight(site.devices, spots, rack, spots.size) <= site.racks[rack].weight_limit
    })
}

// The device is wholly inside a rack, and is where it was pinned.
spec fn is_mounted(racks: [Rack], device: Device, spot: Spot) -> Bool {
  spot.rack < racks.size
    and spot.slot + device.height - 1 <= racks[spot.rack].slots
    and (if device.depth is :exactly(depth) { depth <= racks[spot.rack].depth })
    and (if device.pin is :in_rack(rack) { spot.rack == rack })
    and (if device.pin is :at(pinned) { spot == pinned })
}

spec fn is_apart(a: Spot, a_height: Int, b: Spot, b_height: Int) -> Bool {
  a.rack != b.rack or a.slot + a_height - 1 < b.slot or b.slot + b_height - 1 < a.slot
}

// The weight that the first `count` devices put in a rack.
spec fn total_weight(devices: [Device], spots: [Spot], rack: Int, count: Int) -> Int {
  if count <= 0 or count > devices.size or count > spots.size { return 0 }
  last = if spots[count - 1].rack == rack { Int(devices[count - 1].weight) } else { 0 }
  total_weight(devices, spots, rack, count - 1) + last
}

pub fn obeys_rules(site: Site, spots: [Spot]) -> Bool {
  claim result == is_safe(site, spots)

  spots.size == site.devices.size
    and (every i in 0..spots.size { can_mount(site.racks, site.devices[i], spots[i]) })
    and (every i in 0..spots.size {
      every j in 0..i {
        not collide(spots[i], site.devices[i], spots[j], site.devices[j])
      }
    })
    and (every rack in 0..site.racks.size {
      load(site, spots, rack) <= site.racks[rack].weight_limit
    })
}

fn can_mount(racks: [Rack], device: Device, spot: Spot) -> Bool {
  rack = racks.get(spot.rack) else return false
  if spot.slot + device.height > rack.slots + 1 { return false }
  if device.depth is :exactly(depth) and depth > rack.depth { return false }
  match device.pin {
    :anywhere => true
    :in_rack(pinned) => spot.rack == pinned
    :at(pinned) => spot == pinned
  }
}

fn collide(a: Spot, a_device: Device, b: Spot, b_device: Device) -> Bool {
  a.rack == b.rack and a.slot < b.slot + b_device.height and b.slot < a.slot + a_device.height
}

// The weight in a rack, in grams.
pub fn load(site: Site, spots: [Spot], rack: Size) -> Int {
  require spots.size == site.devices.size
  claim result == total_weight(site.devices, spots, rack, spots.size)

  var grams = 0
  for i, spot in spots {
    if spot.rack == rack { grams += site.devices[i].weight }
  }

  grams
}

// The devices in a rack, from the top down.
pub fn contents(spots: [Spot], rack: Size) -> List<Size> {
  var devices = List<Size>()
  for device, spot in spots {
    if spot.rack == rack { devices.push(device) }
  }

  devices.sorted_by(device => -spots[device].slot)
}
