// What the technician describes: the racks, the devices to put in them, the places beyond them, and
// their connections.
//
// Records refer to each other by their positions in the Site's lists.
import ./units { Grams, Length, Slots, millimeter }

// Devices are all 19 inches wide.
pub const device_width = 482_600

pub type RackWidth = Length where it >= device_width

// Racks stand in one row, in the order listed, from left to right as seen from the front.
pub data Site {
  title: Text = "",
  racks: List<Rack> = [],
  devices: List<Device> = [],
  outside_places: List<OutsidePlace> = [],
  cable_types: List<CableType> = [],
  connections: List<Connection> = [],
  power_tray: Length = 300 * millimeter,  // How far each tray is above the highest slot in the row.
  data_tray: Length = 600 * millimeter,
}

pub data Rack {
  name: Text,
  slots: Slots,
  weight_limit: Grams,
  width: RackWidth = 600 * millimeter,
  depth: Length = 1000 * millimeter,
  gap: Length = 0,  // The space between this rack and the one before it.
  power_side: Side = :left,
}

// A side of a rack or an end of the row, as seen from the front.
pub type Side = left | right

pub data Device {
  name: Text,
  height: Slots,
  weight: Grams,
  depth: Depth = :unstated,
  pin: Pin = :anywhere,
  ports: List<Port> = [],
  front_places: Size = 0,  // Each face is divided into equal places, some of which hold ports.
  rear_places: Size = 0,
}

// A device of `full` depth has its rear ports at the back of whichever rack it's in. Only one
// with no cable on its rear may leave its depth unstated.
pub type Depth = unstated | full | exactly(Length)

// Where the technician says that a device has to go.
pub type Pin = anywhere | in_rack(Size) | at(Spot)

// A device's rack, and the lowest slot that it takes.
pub data Spot { rack: Size, slot: Slots }

pub type Face = front | rear

// `place` counts from 0 at the left, as seen by someone looking at that face.
pub data Port { name: Text, cable_type: Size, face: Face, place: Size }

// Somewhere beyond the racks, such as a wall socket. It's `distance` past one end of the tray.
pub data OutsidePlace {
  name: Text,
  side: Side,
  distance: Length,
  cable_type: Size,
  ports: List<Text> = [],
}

pub type Kind = power | data

pub type Percent = Int where 0 <= it <= 100

// `spare_share` is 0 for a type with no spares. Only the packing list goes by it.
pub data CableType { name: Text, kind: Kind, stock: List<Stock>, spare_share: Percent = 0 }

// A length that can be bought. Its label is as the technician wrote it, such as 7ft.
pub data Stock { length: Length, label: Text }

// What the technician wants written on a cable, in place of a number.
pub type Label = Text where 1 <= it.size <= 8 and it.bytes.all(is_label_char)

fn is_label_char(c: u8) -> Bool { c is 'A'..='Z' | 'a'..='z' | '0'..='9' | '-' }

// At least one of its ends is on a device.
pub data Connection { from: End, to: End, cable_type: Size, slack: Length, label: Label? = none }

pub type End = device(DevicePort) | outside(OutsidePort)

pub data DevicePort { device: Size, port: Size }
pub data OutsidePort { place: Size, port: Size }

pub fn End.device_port(self) -> DevicePort? {
  if self is :device(end) { end } else { none }
}

// Its one or two ends that are on devices.
pub fn Connection.device_ports(self) -> List<DevicePort> {
  [@from, @to].filter_map(end => end.device_port())
}

pub fn Device.places(self, face: Face) -> Size {
  if face == :front { @front_places } else { @rear_places }
}

pub fn CableType.longest(self) -> read Stock {
  @stock.max_by(item => item.length) else panic("a cable type has a stock length")
}

pub fn Site.port(self, end: DevicePort) -> read Port { @devices[end.device].ports[end.port] }

pub fn Site.end_name(self, end: End) -> Text {
  match end {
    :device(at) => "{@devices[at.device].name}:{@port(at).name}"
    :outside(at) => "{@outside_places[at.place].name}:{@outside_places[at.place].ports[at.port]}"
  }
}

pub fn Site.cable_type_at(self, end: End) -> Size {
  match end {
    :device(at) => @port(at).cable_type
    :outside(at) => @outside_places[at.place].cable_type
  }
}

pub fn Site.kind(self, connection: Connection) -> Kind { @cable_types[connection.cable_type].kind }

pub fn Site.tray_height(self, kind: Kind) -> Length {
  if kind == :power { @power_tray } else { @data_tray }
}
