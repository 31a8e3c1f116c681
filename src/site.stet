// What the technician describes: the racks, and the devices to put in them.
//
// Records refer to each other by their positions in the Site's lists.
import ./units { Grams, Length, Slots }

// Racks stand in one row, in the order listed, from left to right as seen from the front.
pub data Site { title: Text, racks: List<Rack>, devices: List<Device> }

pub data Rack { name: Text, slots: Slots, weight_limit: Grams, depth: Length }

pub data Device {
  name: Text,
  height: Slots,
  weight: Grams,
  depth: Length? = none,  // If it's none, the device reaches the rear of whichever rack it's in.
  pin: Pin = :anywhere,
}

// Where the technician says that a device has to go.
pub type Pin = anywhere | in_rack(Size) | at(Spot)

// A device's rack, and the lowest slot that it takes.
pub data Spot { rack: Size, slot: Slots }
