// What's in each bay, in order from the bottom up.
import ./fit { Shares }
import ./room { Room }
import ./site { Site, Spot }

// A blank is one empty slot. A bay's items always fill it exactly, so they can't overlap.
pub type Item = device(Size) | blank

pub type Stacking {
  pub readonly stacks: List<List<Item>>,  // For each bay.
  pub readonly spots: List<Spot>,         // For each device.
}

// Stacks each bay's share from the bottom, with the most weight per slot lowest.
pub fn Stacking.new(site: Site, room: Room, shares: Shares) -> Stacking {
  // Each loose device's spot is set below.
  spots = site.devices.map(device => {
    if device.pin is :at(spot) { spot } else { Spot { rack: 0, slot: 1 } }
  })

  var stacking = Stacking { stacks: [], spots }
  for bay, share in shares {
    densest_first = share.sorted_by(i => -F64(site.devices[i].weight) / F64(site.devices[i].height))
    var stack = densest_first.map(device => Item.device(device))
    stack.grow_by(room.bays[bay].size - height_of(site, stack), :blank)
    stacking.stacks.push(stack)
    stacking.update_spots(site, room, bay)
  }

  stacking
}

fn height_of(site: Site, items: [Item]) -> Int {
  items.sum(item => if item is :device(index) { Int(site.devices[index].height) } else { 1 })
}

fn Stacking.update_spots(edit self, site: Site, room: Room, bay: Size) {
  var slot: Int = room.bays[bay].first
  for item in @stacks[bay] {
    match item {
      :blank => slot += 1
      :device(index) => {
        @spots[index] = Spot { rack: room.bays[bay].rack, slot }
        slot += site.devices[index].height
      }
    }
  }
}
