// Random sites that always have a plan, for the tests of several modules.
//
// Each is made as a file and as a Site side by side, with none of the reader's code. So a test that
// starts from the Site notices a line that was dropped or misread.
import random
import ./layout
import ./plan { Plan }
import ./search
import ./site {
  CableType, Connection, Device, DevicePort, End, Face, Kind, OutsidePlace, OutsidePort, Port, Rack,
  Site, Spot, Stock,
}
import ./site_file

// Up to three racks and eight devices, with power and data ports on both faces, and some outside
// places among them.
pub data Sample { text: Text, site: Site }

pub fn generate(seed: u32) -> Sample {
  var writer = Writer { rng: random.new(seed) }
  writer.add_settings()
  for device in writer.add_racks() {
    writer.add_device(device)
    if writer.rng.chance(0.3) { writer.add_outside_place() }
  }

  for cable_type in 0..writer.site.cable_types.size {
    writer.add_connections(cable_type)
    if writer.rng.chance(0.3) { writer.add_spares(cable_type) }
  }

  Sample { text: writer.text, site: writer.site }
}

// What the program makes of the file.
pub fn planned(seed: u32) -> Plan {
  plan.make(site_file.read(generate(seed).text), search.Options { moves_per_device: 20 })
}

// Neighboring ports of one device, which a range can name.
data Bank { first: DevicePort, count: Int }

type Writer {
  rng: random.Rng,
  text: Text = "",
  site: Site = Site { power_tray: 300_000, data_tray: 600_000 },
  slack: Int = 0,
  banks: List<Bank> = [],
}

fn Writer.one_of(edit self, words: [Str]) -> Text { words[@rng.below(words.size)] }

fn Writer.write(edit self, line: Str) {
  indent = @one_of(["", "", "\t"])
  ending = @one_of(["\n", "\n", "\n", "\n\n", " #note\n", "\n#connect\n"])
  @text.add("{indent}{line}{ending}")
}

// Returns a length of about `low` to `high` millimeters, as a word and in micrometers.
fn Writer.length(edit self, low: Int, high: Int) -> (Text, Int) {
  mm = @rng.between(low, high)
  match @rng.below(4) {
    0 => ("{mm}mm", mm * 1000)
    1 => ("{mm / 10}.{mm % 10}cm", mm * 1000)
    2 => ("{thousandths(mm)}m", mm * 1000)
    else => {
      tenths = (mm * 1000).ceil_div(30_480)
      ("{tenths / 10}.{tenths % 10}ft", tenths * 30_480)
    }
  }
}

fn thousandths(amount: Int) -> Text {
  if amount % 1000 == 0 {
    "{amount / 1000}"
  } else {
    "{amount / 1000}.{(amount % 1000).zero_pad(3)}"
  }
}

// Usually adds an option such as " depth 0.8m" to a line, and returns its length if it did.
fn Writer.option(edit self, edit line: Text, name: Str, low: Int, high: Int) -> Int? {
  if @rng.chance(0.4) { return none }
  (word, length) = @length(low, high)
  line.add(" {name} {word}")
  length
}

fn Writer.add_settings(edit self) {
  if @rng.chance(0.5) {
    @site.title = @one_of(["Pit 3", "Shaft #2, level#4"])
    @text.add("title {@site.title}\n")
  }

  @add_stock("iec", :power, [
    ("20m", 20_000_000),
    ("1m", 1_000_000),
    ("2m", 2_000_000),
    ("5m", 5_000_000),
  ])
  @add_stock("cat6", :data, [
    ("0.5m", 500_000),
    ("3ft", 914_400),
    ("1.5m", 1_500_000),
    ("3m", 3_000_000),
    ("20m", 20_000_000),
  ])
  @add_stock("om4", :data, [("100ft", 30_480_000), ("250cm", 2_500_000)])
  for kind in Kind.all {
    var line = "tray"
    height = @option(edit line, kind.name, 0, 900) else continue
    @write(line)
    if kind == :power { @site.power_tray = height } else { @site.data_tray = height }
  }
}

fn Writer.change_slack(edit self) {
  (word, slack) = @length(0, 500)
  @write("slack {word}")
  @slack = slack
}

fn Writer.add_stock(edit self, name: Str, kind: Kind, lengths: [(Str, Int)]) {
  stock = lengths.map(((label, length)) => Stock { length, label })
  @write("stock {name} {kind} {stock.map(item => item.label).join(" ")}")
  @site.cable_types.push(CableType { name, kind, stock: stock.sorted_by(item => item.length) })
}

fn Writer.add_spares(edit self, index: Size) {
  share = [1, 10, 50, 100, @rng.between(1, 100)][@rng.below(5)]
  @write("spare {@site.cable_types[index].name} {share}%")
  @site.cable_types[index].spare_share = share
}

// Each rack is made to hold some devices, often with little or nothing to spare, so the limits
// matter and yet there's a fit. Returns the devices, whose lines have to come after the racks'.
fn Writer.add_racks(edit self) -> List<Device> {
  racks = @rng.between(1, 3)
  homes = List.filled_by(@rng.between(1, 8), _ => @rng.below(racks))
  var devices = List<Device>()
  for rack in 0..racks {
    var top = 0, grams = 0
    for _ in 0..homes.count(home => home == rack) {
      top += @rng.below(2)
      device = @device_for(Spot { rack, slot: top + 1 })
      top += device.height
      grams += device.weight
      devices.push(device)
    }

    spare_slots = [0, 1, @rng.below(20)][@rng.below(3)]
    spare_grams = [0, @rng.below(20_000), 400_000][@rng.below(3)]
    @add_rack(max(top + spare_slots, 1), grams + spare_grams)
  }

  @rng.shuffle(edit devices)
  devices
}

// Only the first rack is sure to be deep enough for the deep devices.
fn Writer.device_for(edit self, spot: Spot) -> Device {
  var device = Device { name: "", height: @rng.between(1, 3), weight: @rng.below(200) * 250 }
  if @rng.chance(0.5) {
    device.depth = :exactly(if spot.rack == 0 { 800_000 } else { 400_000 })
  } else if @rng.chance(0.5) {
    device.depth = :full
  }

  if @rng.chance(0.5) {
    device.pin = if @rng.chance(0.5) { :in_rack(spot.rack) } else { :at(spot) }
  }

  device
}

fn Writer.add_rack(edit self, slots: Int, weight_limit: Int) {
  name = "R{@site.racks.size}"
  var line = "rack {name} {slots}U {thousandths(weight_limit)}kg"
  width = @option(edit line, "width", 483, 800) else 600_000
  least_depth = if @site.racks.is_empty() { 800 } else { 600 }
  depth = @option(edit line, "depth", least_depth, 1200) else 1_000_000
  gap = @option(edit line, "gap", 0, 800) else 0
  side = @one_of(["", " power left", " power right", " power right"])
  @write("{line}{side}")
  power_side = if side == " power right" { site.Side.right } else { :left }
  @site.racks.push(Rack { name, slots, weight_limit, width, depth, gap, power_side })
}

fn Writer.add_device(edit self, device: Device) {
  name = "d{@site.devices.size}"
  depth = match device.depth {
    :unstated => ""
    :full => " depth full"
    :exactly(length) => " depth {length / 1000}mm"
  }

  pin = match device.pin {
    :anywhere => ""
    :in_rack(rack) => " in R{rack}"
    :at(spot) => " in R{spot.rack} at {spot.slot}"
  }

  @write("device {name} {device.height}U {thousandths(device.weight)}kg{depth}{pin}")
  @site.devices.push(Device { ..device, name })
  for _ in 0..@rng.below(6) {
    face = if @rng.chance(0.5) { Face.front } else { :rear }
    cable_type = @rng.below(@site.cable_types.size)
    words = List.filled_by(@rng.between(1, 2), _ => @add_places(face, cable_type))
    @write("{face} {@site.cable_types[cable_type].name} {words.join(" ")}")
  }
}

// Gives the last device an empty place, a port or a range of ports, and returns the word for that.
fn Writer.add_places(edit self, face: Face, cable_type: Size) -> Text {
  count = if @rng.chance(0.05) { 24 } else { [0, 1, 1, 2, 4][@rng.below(5)] }
  digits = @rng.between(1, 2)
  index = @site.devices.size - 1
  edit device = @site.devices[index]
  bank = Bank { first: DevicePort { device: index, port: device.ports.size }, count }
  for _ in 0..max(count, 1) {
    place = if face == :front { device.front_places } else { device.rear_places }
    if face == :front { device.front_places += 1 } else { device.rear_places += 1 }
    if count == 0 { return "_" }
    device.ports.push(Port {
      name: "p{device.ports.size.zero_pad(digits)}",
      cable_type,
      face,
      place,
    })
  }

  // With no depth, a device's rear ports have to stay free.
  if face == :front or device.depth != :unstated { @banks.push(bank) }
  @range(bank)
}

fn Writer.port(self, end: DevicePort) -> read Port { @site.devices[end.device].ports[end.port] }

fn Writer.range(self, bank: Bank) -> Text {
  name = @port(bank.first).name
  if bank.count == 1 { name } else { "{name}..{bank.first.port + bank.count - 1}" }
}

fn Writer.add_outside_place(edit self) {
  name = "o{@site.outside_places.size}"
  side = if @rng.chance(0.5) { site.Side.left } else { :right }
  (word, distance) = if @rng.chance(0.2) { ("0m", 0) } else { @length(0, 3000) }
  cable_type = @rng.below(@site.cable_types.size)
  ports = List.filled_by(@rng.between(1, 4), i => "p{i}")
  blank = @one_of(["", "_ "])
  type_name = @site.cable_types[cable_type].name
  @write("outside {name} {side} {word} {type_name} {blank}p0..{ports.size - 1}")
  @site.outside_places.push(OutsidePlace { name, side, distance, cable_type, ports })
}

// Connects some ports of each outside place to one of the banks, and leaves the rest of that free.
fn Writer.connect_outside(edit self, edit free: List<Bank>, cable_type: Size) {
  for index, place in copy @site.outside_places {
    if place.cable_type != cable_type or free.is_empty() { continue }
    bank = free.swap_remove(@rng.below(free.size))
    count = @rng.between(1, min(bank.count, place.ports.size))
    first = @rng.between(0, place.ports.size - count)
    ends = List.filled_by(count, i => End.outside(OutsidePort { place: index, port: first + i }))
    far = Ends { word: "{place.name}:p{first}..{first + count - 1}", ends }
    near = @ends(Bank { ..bank, count })
    if @rng.chance(0.5) { @connect(far, near, cable_type) } else { @connect(near, far, cable_type) }
    if bank.count > count {
      free.push(Bank { first: bank.end(count), count: bank.count - count })
    }
  }
}

// Connects the starts of two banks at a time, and puts back what's left of them.
fn Writer.add_connections(edit self, cable_type: Size) {
  var free = @banks.filter(bank => @port(bank.first).cable_type == cable_type)
  @connect_outside(edit free, cable_type)
  while free.size >= 2 {
    from = free.swap_remove(@rng.below(free.size))
    to = free.swap_remove(@rng.below(free.size))
    count = @rng.between(1, min(from.count, to.count))
    @connect(@ends(Bank { ..from, count }), @ends(Bank { ..to, count }), cable_type)
    for bank in [from, to] {
      if bank.count > count {
        free.push(Bank { first: bank.end(count), count: bank.count - count })
      }
    }
  }
}

fn Bank.end(self, offset: Int) -> DevicePort { DevicePort { ..@first, port: @first.port + offset } }

// One side of a connect line, and the ends that it names.
data Ends { word: Text, ends: List<End> }

fn Writer.ends(self, bank: Bank) -> Ends {
  ends = List.filled_by(bank.count, i => End.device(bank.end(i)))
  Ends { word: "d{bank.first.device}:{@range(bank)}", ends }
}

fn Writer.connect(edit self, from: Ends, to: Ends, cable_type: Size) {
  if @site.connections.is_empty() or @rng.chance(0.1) { @change_slack() }
  var line = "connect {from.word} {to.word}"
  slack = @option(edit line, "slack", 0, 1500) else @slack
  labels = @labels(edit line, from.ends.size)
  @write(line)
  for i, start in from.ends {
    label = labels[i]
    @site.connections.push(Connection { from: start, to: to.ends[i], cable_type, slack, label })
  }
}

// Sometimes gives a line's cables their own labels. Their positions in the file keep those apart.
fn Writer.labels(edit self, edit line: Text, count: Int) -> List<site.Label?> {
  if @rng.chance(0.6) { return List.filled(count, none) }
  prefix = @one_of(["X", "of-", "Wgjp-"])
  digits = @rng.between(1, 3)
  first = @site.connections.size
  line.add(" label {prefix}{first.zero_pad(digits)}")
  if count > 1 { line.add("..{first + count - 1}") }
  List.filled_by(count, i => site.Label.of("{prefix}{(first + i).zero_pad(digits)}"))
}

// What each cable should be labeled, by README.md.
pub fn labels_of(written: Site) -> List<Text> {
  var counts = Map<Kind, Int>(), labels = List<Text>()
  for cable in written.connections {
    kind = written.cable_types[cable.cable_type].kind
    if cable.label is none { counts.increment(kind) }
    labels.push(
      cable.label else "{if kind == :power { "P" } else { "D" }}{counts.get(kind) else 0}"
    )
  }

  labels
}

test "the samples have ranges, empty places, pins, labels, their own slack and limits that matter" {
  some_samples = List.filled_by(40, seed => generate(u32(seed)))
  lines = some_samples.flat_map(sample => sample.text.lines().map(line => copy line.trim()))
  for (start, part) in [
    ("connect", ".."),
    ("connect", " slack "),
    ("connect", " label "),
    ("front", " _"),
    ("rear", ".."),
    ("device", " at "),
    ("device", " depth full"),
    ("spare", "%"),
    ("outside", " left "),
    ("outside", " right "),
    ("connect o", " d"),
    ("connect d", " o"),
  ] {
    expect lines.count(line => line.starts_with(start) and line.contains(part)) >= 10
  }

  var full_racks = 0
  for seed in 0..some_samples.size {
    found = planned(u32(seed))
    for index, rack in found.site.racks {
      if 0 < rack.weight_limit
          and layout.load(found.site, found.spots, index) == rack.weight_limit {
        full_racks += 1
      }
    }
  }

  expect full_racks >= 10
}
