// Fits devices into racks that are nearly full, where backtracking would take too long.
//
// It starts with bays that may be overfull, and anneals the excess away. It can't show that there's
// no fit, but it seldom misses one.
import random
import ./room { Room, Shares, may_go_in }
import ./site { Site }

const rounds = 40
const moves_per_device = 5_000

// The excess, and so the temperature, is measured in slots.
const first_temperature = 0.5
const last_temperature = 0.005

// Each loose device needs at least one bay that it may go in.
pub fn share_out(site: Site, room: Room) -> Shares? {
  var rng = random.new(0), loads = Loads.new(site, room)
  moves = moves_per_device * room.loose.size
  cooling = (last_temperature / first_temperature).pow(1.0 / F64(moves))
  for _ in 0..rounds {
    var temperature = first_temperature
    for _ in 0..moves {
      if loads.excess_slots == 0 and loads.excess_grams == 0 { return loads.shares(room) }
      loads.try_move(site, room, edit rng, temperature)
      temperature *= cooling
    }
  }

  none
}

type Loads {
  bay_of: List<Size>,     // For each device. It means nothing for a fixed one.
  free_slots: List<Int>,  // For each bay. Here it may be negative, and so may the spare weight.
  spare_weight: List<Int>,
  excess_slots: Int = 0,
  excess_grams: Int = 0,
  grams_per_slot: F64,
}

fn Loads.new(site: Site, room: Room) -> Loads {
  grams = site.devices.sum(device => Int(device.weight))
  slots = site.devices.sum(device => Int(device.height))
  var loads = Loads {
    bay_of: List.filled(site.devices.size, 0),
    free_slots: room.bays.map(bay => bay.size),
    spare_weight: room.spare_weight,
    grams_per_slot: F64(grams + 1) / F64(slots),  // The 1 is for devices that all weigh nothing.
  }

  for device in room.loose {
    loads.bay_of[device] = room.bays.find_where(
      bay => may_go_in(site, site.devices[device], bay.rack)
    ) else panic("each device has a bay that it may go in")
    loads.count(site, room, device, 1)
  }

  loads
}

fn Loads.excess(self) -> F64 { F64(@excess_slots) + F64(@excess_grams) / @grams_per_slot }

// Moves a device to another bay, or has two devices trade bays.
fn Loads.try_move(edit self, site: Site, room: Room, edit rng: random.Rng, temperature: F64) {
  device = room.loose[rng.below(room.loose.size)]
  partner: Size? = if rng.below(2) == 0 { rng.choice(room.loose) } else { none }
  from = @bay_of[device]
  to = if partner is some(other) { @bay_of[other] } else { rng.below(room.bays.size) }
  if to == from or not may_go_in(site, site.devices[device], room.bays[to].rack) { return }
  if partner is some(other) and not may_go_in(site, site.devices[other], room.bays[from].rack) {
    return
  }

  before = @excess()
  @move(site, room, device, to)
  if partner is some(other) { @move(site, room, other, from) }
  if @excess() - before > -temperature * (1.0 - rng.float()).ln() {
    @move(site, room, device, from)
    if partner is some(other) { @move(site, room, other, to) }
  }
}

fn Loads.move(edit self, site: Site, room: Room, device: Size, bay: Size) {
  @count(site, room, device, -1)
  @bay_of[device] = bay
  @count(site, room, device, 1)
}

// Adds a device to the totals of its bay and rack, or with a sign of -1, takes it out.
fn Loads.count(edit self, site: Site, room: Room, device: Size, sign: Int) {
  bay = @bay_of[device]
  @excess_slots += use_up(edit @free_slots[bay], sign * site.devices[device].height)
  rack = room.bays[bay].rack
  @excess_grams += use_up(edit @spare_weight[rack], sign * site.devices[device].weight)
}

// Returns how much further below zero that leaves it.
fn use_up(edit spare: Int, amount: Int) -> Int {
  excess_before = max(-spare, 0)
  spare -= amount
  max(-spare, 0) - excess_before
}

fn Loads.shares(self, room: Room) -> Shares {
  List.filled_by(room.bays.size, bay => room.loose.filter(device => @bay_of[device] == bay))
}
