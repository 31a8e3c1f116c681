// Checks the rules on the printed plan, which is all that the technician sees. The model here
// starts from the site that a file was written from, and not from what the program read. It works
// from README.md's account of a route, and calls none of the planning code.
import ./samples
import ./site { Connection, OutsidePlace }

// Returns the rows under a heading, each split into words.
fn rows_under(printed: Str, heading: Str) -> List<List<Text>> {
  (_, some(rest)) = printed.cut_text(heading) else return []
  (block, _) = rest.cut_text("\n\n")
  block.lines()[1..].map(line => line.words().map(word => copy word))
}

fn number(digits: Str) -> Int { digits.to_int() else panic("that isn't a number") }

// Reads kilograms as grams, or meters as millimeters.
fn thousandths(amount: Str) -> Int {
  (whole, fraction) = amount.cut('.')
  1000 * number(whole) + number((fraction else "").pad_end(3, '0'))
}

// Each device's rack and lowest slot, by its name.
type Places = Map<Text, (Size, Int)>

// Checks the slots, the weights, the depths and the pins as it goes.
fn printed_places(site: Site, printed: Str) -> Places {
  var places: Places = Map()
  for index, rack in site.racks {
    var ceiling = Int(rack.slots), used = 0, grams = 0
    for row in rows_under(printed, "RACK {rack.name}:") {
      device = site.devices.first_where(each_device => each_device.name == row[1])
        else panic("there's no such device")
      (low, high) = row[0].trim_prefix("U").cut('-')
      expect number(high else low) == number(low) + device.height - 1
      expect 1 <= number(low) and number(high else low) <= ceiling and not places.has(device.name)
      expect thousandths(row[2]) == device.weight
      if device.depth is :exactly(depth) { expect depth <= rack.depth }
      expect match device.pin {
        :anywhere => true
        :in_rack(pinned) => pinned == index
        :at(spot) => spot.rack == index and spot.slot == number(low)
      }

      ceiling = number(low) - 1
      used += device.height
      grams += device.weight
      places[device.name] = (index, number(low))
    }

    expect grams <= rack.weight_limit

    // The heading goes on as in "9 of 42U, 120 kg of 600 kg".
    (_, some(rest)) = printed.cut_text("RACK {rack.name}:") else panic("the rack isn't listed")
    usage = rest.cut('\n').0.words().list()
    expect usage[..3].join(" ") == "{used} of {rack.slots}U,"
    expect thousandths(usage[3]) == grams and thousandths(usage[6]) == rack.weight_limit
  }

  expect places.size == site.devices.size
  places
}

// One end of a cable, in micrometers. `lead` is the length from the port to the channel.
data ModelEnd { cells: Text, rack: Size, side: Text, lead: Int, x: Int, y: Int, z: Int }

fn model_end(site: Site, places: Places, end: DevicePort, is_power: Bool) -> ModelEnd {
  device = site.devices[end.device]
  port = device.ports[end.port]
  (index, slot) = places.get(device.name) else panic("the device isn't listed")
  rack = site.racks[index]
  is_left = is_power == (rack.power_side == :left)
  is_front = port.face == :front
  count = if is_front { device.front_places } else { device.rear_places }
  from_left = (440_000 * port.place + 220_000) / count
  clearance = (rack.width - 482_600) / 4
  sideways =
    (if is_left == is_front { from_left } else { 440_000 - from_left }) + 21_300 + clearance
  behind = if device.depth is :exactly(depth) { rack.depth - depth } else { 0 }
  edge = site.racks[..index].sum(before => before.gap + before.width) + rack.gap
  ModelEnd {
    cells: "{device.name}:{port.name} {rack.name} U{slot} {port.face}",
    rack: index,
    side: if is_left { "left" } else { "right" },
    lead: sideways + if is_front { 0 } else { behind },
    x: edge + if is_left { clearance } else { rack.width - clearance },
    y: 44_450 * (slot - 1) + 22_225 * device.height,
    z: if is_front { 0 } else { rack.depth },
  }
}

fn model_length(site: Site, a: ModelEnd, b: ModelEnd, is_power: Bool) -> Int {
  if a.rack == b.rack {
    return a.lead + (a.y - b.y).abs() + (a.z - b.z).abs() + b.lead
  }

  (a.x - b.x).abs() + to_tray(site, a, is_power) + to_tray(site, b, is_power)
}

fn to_tray(site: Site, end: ModelEnd, is_power: Bool) -> Int {
  top = 44_450 * (site.racks.map(rack => Int(rack.slots)).max() else 0)
  y = top + if is_power { site.power_tray } else { site.data_tray }
  z = (site.racks.map(rack => Int(rack.depth)).min() else 0) / 2
  end.lead + y - end.y + (end.z - z).abs()
}

// It crosses the rest of its own rack, and then each gap and rack on the way to the end of the row.
fn model_length_out(site: Site, end: ModelEnd, place: OutsidePlace, is_power: Bool) -> Int {
  rack = site.racks[end.rack]
  clearance = (rack.width - 482_600) / 4
  var along = if end.side == place.side.name { clearance } else { rack.width - clearance }
  for i in 1..site.racks.size {
    if place.side == :left and i <= end.rack {
      along += site.racks[i].gap + site.racks[i - 1].width
    }

    if place.side == :right and i > end.rack { along += site.racks[i].gap + site.racks[i].width }
  }

  to_tray(site, end, is_power) + along + place.distance
}

// Returns what a connection's row says from From to Via, and the length of its route.
fn model_run(site: Site, places: Places, connection: Connection, kind: Kind) -> (Text, Int) {
  is_power = kind == :power
  ends = connection.device_ports().map(end => model_end(site, places, end, is_power))
  a = ends[0]
  match (connection.from, connection.to) {
    (:outside(far), _) | (_, :outside(far)) => {
      place = site.outside_places[far.place]
      cells = "{place.name}:{place.ports[far.port]} outside {place.side}"
      row = if connection.from is :outside(_) {
        "{cells} {a.cells} {kind} tray, R{a.rack} {a.side}"
      } else {
        "{a.cells} {cells} R{a.rack} {a.side}, {kind} tray"
      }

      (row, model_length_out(site, a, place, is_power))
    }
    else => {
      b = ends[1]
      var via = "R{a.rack} {a.side}"
      if a.rack != b.rack { via.add(", {kind} tray, R{b.rack} {b.side}") }
      ("{a.cells} {b.cells} {via}", model_length(site, a, b, is_power))
    }
  }
}

// Checks a connection's row, and returns its cable's type and length.
fn check_run(site: Site, places: Places, connection: Connection, row: [Text]) -> Text {
  cable_type = site.cable_types[connection.cable_type]
  (cells, length) = model_run(site, places, connection, cable_type.kind)
  expect row[1..row.size - 6].join(" ") == cells
  expect thousandths(row[row.size - 6]) == length.ceil_div(1000)
  expect thousandths(row[row.size - 4]) == connection.slack.ceil_div(1000)
  long_enough = cable_type.stock.filter(item => item.length >= length + connection.slack)
  cable = "{cable_type.name} {long_enough.min_by(item => item.length)?.label else "none"}"
  expect row[row.size - 2..].join(" ") == cable
  cable
}

test "the printed plan keeps every rule" (seed: u32) {
  site = samples.generate(seed).site
  printed = text(samples.planned(seed))
  places = printed_places(site, printed)

  // Each connection has one row, in the order of the file, and there are no others.
  var needed = List<Text>()
  in_order = samples.labels_of(site)
  for (kind, heading) in [(Kind.power, "POWER RUNS"), (Kind.data, "DATA RUNS")] {
    wanted = List
      .filled_by(in_order.size, i => i)
      .filter(i => site.cable_types[site.connections[i].cable_type].kind == kind)
    rows = rows_under(printed, heading).filter(row => row[0] != "Label")
    expect rows.size == wanted.size
    for i, row in rows {
      expect row[0] == in_order[wanted[i]]
      needed.push("{row[0]} {check_run(site, places, site.connections[wanted[i]], row)}")
    }
  }

  // Each entry is "[ ] COUNT x TYPE LENGTH [COUNT spare] LABEL...", and may go on for several rows.
  var packed = List<Text>(), all_spares = 0
  words = rows_under(printed, "PACKING LIST: ").flat_map(row => row)
  for entry in words.split_where(word => word == "[") {
    if entry.is_empty() { continue }
    labels = entry[if entry.has("spare") { 7 } else { 5 }..]
    expect labels == in_order.filter(label => labels.has(label))
    share = site.cable_types.first_where(cable_type => cable_type.name == entry[3])?.spare_share
      else panic("there's no such type")
    var spares = 0
    while 100 * spares < share * labels.size { spares += 1 }
    expect entry[5..entry.size - labels.size].join(" ")
      == if share > 0 { "{spares} spare" } else { "" }
    expect number(entry[1]) == labels.size + spares
    all_spares += spares
    for label in labels { packed.push("{label} {entry[3]} {entry[4]}") }
  }

  total = (site.connections.size + all_spares).with_noun("cable", "cables")
  note = if all_spares > 0 { " ({all_spares} spare)" } else { "" }
  expect printed.contains("PACKING LIST: {total}{note}\n")
  expect packed.sorted() == needed.sorted()
  expect Set.of(packed.map(cable => cable.cut(' ').0)).size == packed.size
}

test "every free power port is pointed out, and a device's data ports of each unused type" (
  seed: u32,
) {
  site = samples.generate(seed).site
  var expected = List<Text>()
  for index, device in site.devices {
    for kind in Kind.all {
      var free = List<Text>()
      for position, port in device.ports {
        if site.cable_types[port.cable_type].kind != kind { continue }
        end = End.device(DevicePort { device: index, port: position })
        is_plugged = site.connections.any(cable => cable.from == end or cable.to == end)
        is_type_used = site.connections.any(cable => {
          cable.cable_type == port.cable_type and cable.device_ports().any(at => at.device == index)
        })

        if not (if kind == :power { is_plugged } else { is_type_used }) { free.push(port.name) }
      }

      if free.size > 0 { expected.push("{device.name} {kind} {free.join(" ")}") }
    }
  }

  // Then comes every free outside port, of either kind.
  ends = site.connections.flat_map(cable => [cable.from, cable.to])
  for index, place in site.outside_places {
    var free = List<Text>()
    for port, name in place.ports {
      if not ends.has(:outside(OutsidePort { place: index, port })) { free.push(name) }
    }

    kind = site.cable_types[place.cable_type].kind
    if free.size > 0 { expected.push("{place.name} {kind} {free.join(" ")}") }
  }

  rows = rows_under(text(samples.planned(seed)), "LEFT UNPLUGGED")
  expect rows.flat_map(row => row).join(" ") == expected.join(" ")
}
