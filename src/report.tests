// Checks the rules on the printed plan, which is all that the technician sees. The model here
// works from README.md's account of a route, and calls none of the planning code.
import ./samples
import ./site { Connection }

// Returns the rows under a heading, each split into words.
fn rows_under(printed: Str, heading: Str) -> List<List<Text>> {
  (_, some(rest)) = printed.cut_text(heading) else return []
  (block, _) = rest.cut_text("\n\n")
  block.lines()[1..].map(line => line.words().map(word => copy word))
}

fn number(digits: Str) -> Int { digits.to_int() else panic("that isn't a number") }

// Returns each device's rack and lowest slot, having checked the slots and the weights.
fn printed_places(site: Site, printed: Str) -> Map<Text, (Size, Int)> {
  var places = Map<Text, (Size, Int)>()
  for index, rack in site.racks {
    var ceiling = Int(rack.slots), grams = 0
    for row in rows_under(printed, "RACK {rack.name}:") {
      device = site.devices.first_where(each_device => each_device.name == row[1])
        else panic("there's no such device")
      (low, high) = row[0].trim_prefix("U").cut('-')
      expect number(high else low) == number(low) + device.height - 1
      expect 1 <= number(low) and number(high else low) <= ceiling and not places.has(device.name)
      ceiling = number(low) - 1
      grams += device.weight
      places[device.name] = (index, number(low))
    }

    expect grams <= rack.weight_limit
  }

  expect places.size == site.devices.size
  places
}

// One end of a cable, in millimeters. `lead` is the length from the port to the channel.
data ModelEnd { rack: Size, side: Text, lead: F64, x: F64, y: F64, z: F64 }

fn mm(length: Int) -> F64 { F64(length) / 1000.0 }

fn model_end(site: Site, places: Map<Text, (Size, Int)>, end: End, is_power: Bool) -> ModelEnd {
  device = site.devices[end.device]
  port = device.ports[end.port]
  (index, slot) = places.get(device.name) else panic("the device isn't listed")
  rack = site.racks[index]
  is_left = is_power == (rack.power_side == :left)
  is_front = port.face == :front
  count = if is_front { device.front_places } else { device.rear_places }
  fraction = (F64(port.place) + 0.5) / F64(count)
  clearance = (mm(rack.width) - 482.6) / 4.0
  sideways =
    440.0 * (if is_left == is_front { fraction } else { 1.0 - fraction }) + 21.3 + clearance
  edge = mm(site.racks[..index].sum(before => before.gap + before.width) + rack.gap)
  ModelEnd {
    rack: index,
    side: if is_left { "left" } else { "right" },
    lead: sideways + if is_front { 0.0 } else { mm(rack.depth - (device.depth else rack.depth)) },
    x: edge + if is_left { clearance } else { mm(rack.width) - clearance },
    y: 44.45 * (F64(slot - 1) + F64(device.height) / 2.0),
    z: if is_front { 0.0 } else { mm(rack.depth) },
  }
}

fn model_length(site: Site, a: ModelEnd, b: ModelEnd, is_power: Bool) -> F64 {
  if a.rack == b.rack {
    return a.lead + (a.y - b.y).abs() + (a.z - b.z).abs() + b.lead
  }

  top = 44.45 * F64(site.racks.map(rack => Int(rack.slots)).max() else 0)
  y = top + mm(if is_power { site.power_tray } else { site.data_tray })
  z = mm(site.racks.map(rack => Int(rack.depth)).min() else 0) / 2.0
  (a.x - b.x).abs() + [a, b].sum(end => end.lead + y - end.y + (end.z - z).abs())
}

// Checks a connection's row, and returns its label with its cable's type and length.
fn check_run(site: Site, printed: Str, connection: Connection) -> Text {
  cable_type = site.cable_types[connection.cable_type]
  is_power = cable_type.kind == :power
  rows = rows_under(printed, if is_power { "POWER RUNS" } else { "DATA RUNS" })
  [row] = rows.filter(each_row => each_row[1] == site.end_name(connection.from))
    else panic("a connection has one row")
  expect row[5] == site.end_name(connection.to)

  places = printed_places(site, printed)
  a = model_end(site, places, connection.from, is_power)
  b = model_end(site, places, connection.to, is_power)
  var via = "R{a.rack} {a.side}"
  if a.rack != b.rack { via.add(", {cable_type.kind} tray, R{b.rack} {b.side}") }
  expect row[9..row.size - 6].join(" ") == via

  // The code works in whole micrometers, and prints whole millimeters.
  length = model_length(site, a, b, is_power)
  expect -0.01 < F64(number(row[row.size - 6].replace(".", ""))) - length < 1.01
  long_enough = cable_type.stock.filter(item => mm(item.length) >= length + mm(connection.slack))
  cable = "{cable_type.name} {long_enough.min_by(item => item.length)?.label else "none"}"
  expect row[row.size - 2..].join(" ") == cable
  "{row[0]} {cable}"
}

test "the printed plan keeps every rule" (seed: u32) {
  sample = samples.planned(seed)
  printed = text(sample)
  _ = printed_places(sample.site, printed)
  needed = sample.site.connections.map(connection => check_run(sample.site, printed, connection))

  // Each entry is "[ ] COUNT x TYPE LENGTH LABEL...", and may go on for several rows.
  var packed = List<Text>()
  words = rows_under(printed, "PACKING LIST").flat_map(row => row)
  for entry in words.split_where(word => word == "[") {
    if entry.is_empty() { continue }
    expect number(entry[1]) == entry.size - 5
    for label in entry[5..] { packed.push("{label} {entry[3]} {entry[4]}") }
  }

  expect packed.sorted() == needed.sorted()
  expect Set.of(packed.map(cable => cable.cut(' ').0)).size == packed.size
}
