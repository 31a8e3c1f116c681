// Reads a site file, which README.md describes. A name has to be declared above its first use.
import ./labeling
import ./site {
  CableType, Connection, Depth, Device, DevicePort, End, Face, Kind, Label, OutsidePlace,
  OutsidePort, Percent, Pin, Port, Rack, Side, Site, Spot, Stock,
}
import ./slips
import ./units { Length }
import ./words { Mistake, Statement, Words }

// The highest number that fits in a label.
const max_label_number = 99_999_999

// What a port belongs to. Devices and outside places share one set of names.
type Owner = device | place

// The site so far, with what's needed to check the lines that follow.
type Reader {
  site: Site = Site {},
  racks: Map<Text, Size> = Map(),
  owners: Map<Text, Owner> = Map(),
  device_lines: List<Int> = [],
  open_device: Size? = none,  // The device that a line of ports would belong to.
  cable_types: Map<Text, Size> = Map(),
  ports: Map<(Text, Text), End> = Map(),  // By the names of the owner and the port.
  taken_on_line: Map<End, Int> = Map(),
  trays: Set<Kind> = Set(),
  slack: Length? = none,
  unused_slack_line: Int? = none,  // The last slack line, until there's a connection below it.
}
  claim has_matching_ports(@site.devices, @site.outside_places, @site.connections)
  claim has_depths(@site.devices, @site.connections)

// The planner goes by a connection's cable type, so that has to be what both of its ports take.
pub spec fn has_matching_ports(
  devices: [Device],
  places: [OutsidePlace],
  connections: [Connection],
) -> Bool {
  every connection in connections {
    takes(devices, places, connection.from, connection.cable_type)
      and takes(devices, places, connection.to, connection.cable_type)
  }
}

spec fn takes(devices: [Device], places: [OutsidePlace], end: End, cable_type: Size) -> Bool {
  match end {
    :device(at) => at.device < devices.size
      and at.port < devices[at.device].ports.size
      and devices[at.device].ports[at.port].cable_type == cable_type
    :outside(at) => at.place < places.size and places[at.place].cable_type == cable_type
  }
}

// A rear port is as far back as its device is deep, so a cable there can't be measured without
// that.
pub spec fn has_depths(devices: [Device], connections: [Connection]) -> Bool {
  every connection in connections {
    is_located(devices, connection.from) and is_located(devices, connection.to)
  }
}

spec fn is_located(devices: [Device], end: End) -> Bool {
  :device(at) = end else return true
  at.device < devices.size
    and at.port < devices[at.device].ports.size
    and (devices[at.device].ports[at.port].face == :front or devices[at.device].depth != :unstated)
}

// Something that the whole file lacks, and so has no line to blame.
pub data Omission { message: Text }

pub fn read(text: Str) -> Site {
  claim if succeeds {
    has_matching_ports(result.devices, result.outside_places, result.connections)
  }

  claim if succeeds { has_depths(result.devices, result.connections) }
  claim if succeeds { labeling.has_no_clash(result) }

  var reader = Reader {}
  for index, line in text.trim_prefix("\u{feff}").lines() {
    var words = split_line(index + 1, line)
    if words.is_done() { continue }
    reader.read_statement(edit words)
    words.finish()
  }

  reader.check_slack_is_used("the end of the file")
  reader.check_labels_differ()
  if reader.site.racks.is_empty() { fail Omission { message: "there are no racks" } }
  if reader.site.devices.is_empty() { fail Omission { message: "there are no devices" } }
  take reader.site
}

// Any line but a title may end with a comment.
fn split_line(number: Int, line: Str) -> Words {
  is_title = line.words().first() == Statement.title.name
  if is_title { Words.whole(number, line) } else { Words.before_comment(number, line) }
}

fn Reader.read_statement(edit self, edit words: Words) {
  keywords = Statement.all.map(statement => statement.name).join(", ")
  match words.value("one of {keywords}", Statement.from_name) {
    :title => @read_title(edit words)
    :rack => @read_rack(edit words)
    :tray => @read_tray(edit words)
    :stock => @read_stock(edit words)
    :spare => @read_spare(edit words)
    :device => @read_device(edit words)
    :front => @read_ports(edit words, :front)
    :rear => @read_ports(edit words, :rear)
    :outside => @read_outside(edit words)
    :slack => @read_slack(edit words)
    :connect => @read_connections(edit words)
  }
}

// Takes a new name, and gives it the next position.
fn declare(edit words: Words, edit names: Map<Text, Size>, what: Str) -> Text {
  name = words.name()
  if names.has(name) { fail name_in_use(words, what, name) }
  position = names.size
  names[name] = position
  name
}

// Takes a new name for a device or a place.
fn Reader.declare_owner(edit self, edit words: Words, owner: Owner) -> Text {
  name = words.name()
  if @owners.get(name) is some(earlier) { fail name_in_use(words, earlier.name, name) }
  @owners[name] = owner
  name
}

fn look_up(words: Words, names: Map<Text, Size>, what: Str, name: Str) -> Size {
  names.get(name) else fail unknown_name(words, what, name)
}

fn name_in_use(words: Words, what: Str, name: Str) -> Mistake {
  words.mistake("there's already a {what} named '{name}'")
}

fn unknown_name(words: Words, what: Str, name: Str) -> Mistake {
  words.mistake("no {what} named '{name}' is listed above")
}

// title TEXT
fn Reader.read_title(edit self, edit words: Words) {
  if not @site.title.is_empty() { fail words.mistake("there's already a title") }
  title = words.rest()
  words.refuse(slips.joined_connection(title))
  @site.title = title
}

// rack NAME HEIGHT WEIGHT [width LENGTH] [depth LENGTH] [gap LENGTH] [power left|right]
fn Reader.read_rack(edit self, edit words: Words) {
  name = declare(edit words, edit @racks, "rack")
  var rack = Rack { name, slots: words.height(), weight_limit: words.weight() }
  if words.accept("width") {
    width = words.length()
    rack.width = site.RackWidth.of(width) else fail words.mistake("a rack is at least 482.6mm wide")
  }

  if words.accept("depth") { rack.depth = words.length() }
  if words.accept("gap") { rack.gap = words.length() }
  if words.accept("power") {
    rack.power_side = words.value("left or right", Side.from_name)
  }

  @site.racks.push(rack)
}

// tray power|data LENGTH
fn Reader.read_tray(edit self, edit words: Words) {
  kind = words.value("power or data", Kind.from_name)
  if @trays.has(kind) { fail words.mistake("there's already a {kind} tray") }
  @trays.add(kind)
  if kind == :power { @site.power_tray = words.length() } else { @site.data_tray = words.length() }
}

// device NAME HEIGHT WEIGHT [depth LENGTH|full] [in RACK [at SLOT]]
fn Reader.read_device(edit self, edit words: Words) {
  name = @declare_owner(edit words, :device)
  var device = Device { name, height: words.height(), weight: words.weight() }
  if words.accept("depth") { device.depth = read_depth(edit words) }
  if words.accept("in") { device.pin = @read_pin(edit words) }
  @open_device = @site.devices.size
  @site.devices.push(device)
  @device_lines.push(words.line)
}

fn read_depth(edit words: Words) -> Depth {
  if words.accept("full") { :full } else { :exactly(words.length()) }
}

fn Reader.read_pin(self, edit words: Words) -> Pin {
  name = words.name()
  rack = look_up(words, @racks, "rack", name)
  if not words.accept("at") { return :in_rack(rack) }
  :at(Spot { rack, slot: words.value("a slot from 1 to 100", units.read_slot) })
}

// stock NAME power|data LENGTH...
fn Reader.read_stock(edit self, edit words: Words) {
  name = declare(edit words, edit @cable_types, "cable type")
  kind = words.value("power or data", Kind.from_name)
  var stock = List<Stock>()
  while stock.is_empty() or not words.is_done() {
    length = words.length()
    label = words.previous()
    if length == 0 { fail words.mistake("a cable can't be {label} long") }
    if stock.any(other => other.length == length) { fail words.mistake("{label} is listed twice") }
    stock.push(Stock { length, label })
  }

  @site.cable_types.push(CableType { name, kind, stock: stock.sorted_by(item => item.length) })
}

// spare CABLE_TYPE SHARE
fn Reader.read_spare(edit self, edit words: Words) {
  name = words.name()
  edit cable_type = @site.cable_types[look_up(words, @cable_types, "cable type", name)]
  if cable_type.spare_share > 0 {
    fail words.mistake("there's already a spare line for {name}")
  }

  cable_type.spare_share = words.value("a whole share from 1% to 100%", read_share)
}

fn read_share(word: Str) -> Percent? {
  share = try Percent.of(try (try word.strip_suffix("%")).parse_digits(10))
  if share > 0 { share } else { none }
}

// front|rear CABLE_TYPE PORT...
fn Reader.read_ports(edit self, edit words: Words, face: Face) {
  index = @open_device else fail words.mistake("ports go below their device's line")
  (cable_type, names) = @read_port_names(edit words)
  edit device = @site.devices[index]
  for name in names {
    place = device.places(face)
    if face == :front { device.front_places += 1 } else { device.rear_places += 1 }
    if name == "_" { continue }
    end = End.device(DevicePort { device: index, port: device.ports.size })
    declare_port(words, edit @ports, device.name, name, end)
    device.ports.push(Port { name, cable_type, face, place })
  }
}

// outside NAME left|right LENGTH CABLE_TYPE PORT...
fn Reader.read_outside(edit self, edit words: Words) {
  name = @declare_owner(edit words, :place)
  side = words.value("left or right", Side.from_name)
  distance = words.length()
  (cable_type, names) = @read_port_names(edit words)
  ports = names.filter(port => port != "_")
  for i, port in ports {
    end = End.outside(OutsidePort { place: @site.outside_places.size, port: i })
    declare_port(words, edit @ports, name, port, end)
  }

  @site.outside_places.push(OutsidePlace { name, side, distance, cable_type, ports })
  @open_device = none
}

// Reads CABLE_TYPE PORT... to the end of the line, and spells out the ranges.
fn Reader.read_port_names(self, edit words: Words) -> (Size, List<Text>) {
  type_name = words.name()
  cable_type = look_up(words, @cable_types, "cable type", type_name)
  line = slips.PortLine { type_name, racks: @racks, cable_types: @cable_types }
  var names = List<Text>()
  while names.is_empty() or not words.is_done() {
    word = words.name()
    words.refuse(slips.at_port(line, word, words.peek()))
    names.append(words.expand(word))
  }

  words.refuse(slips.joined_spare_line(line, names))
  (cable_type, names)
}

fn declare_port(words: Words, edit ports: Map<(Text, Text), End>, owner: Str, name: Str, end: End) {
  key: (Text, Text) = (owner, name)
  if ports.has(key) {
    fail words.mistake("{owner} already has a port named '{name}'")
  }

  ports[key] = end
}

// slack LENGTH
fn Reader.read_slack(edit self, edit words: Words) {
  @check_slack_is_used("the next slack line")
  @slack = words.length()
  @unused_slack_line = words.line
}

// A slack line that applies to nothing was likely meant for the connection above it.
fn Reader.check_slack_is_used(self, limit: Str) {
  line = @unused_slack_line else return
  message = "slack applies to the connections below it, and there are none before {limit}"
  fail Mistake { line, message }
}

// connect DEVICE:PORT DEVICE:PORT [slack LENGTH] [label NAME], where one device may be an outside
// place
fn Reader.read_connections(edit self, edit words: Words) {
  starts = @read_ends(edit words)
  ends = @read_ends(edit words)
  if starts.size != ends.size {
    fail words.mistake("can't connect {starts.size.with_noun("port", "ports")} to {ends.size}")
  }

  requested: Length? = if words.accept("slack") { words.length() } else { @slack }
  slack =
    requested else fail words.mistake("say how much slack to leave first, as in 'slack 300mm'")
  labels = read_labels(edit words, starts.size)
  for i, from in starts { @connect(words, from, ends[i], slack, labels[i]) }
  @unused_slack_line = none
}

// Returns the label of each cable on a connect line, if it gives any.
fn read_labels(edit words: Words, cables: Size) -> List<Label?> {
  if not words.accept("label") { return List.filled(cables, none) }
  word = words.word("a label")

  // A range is counted before it's spelled out, since it could have millions of names.
  range = words.range(word, max_label_number)
  count = range?.count else 1
  if count != cables {
    given = count.with_noun("label", "labels")
    fail words.mistake("can't give {given} to {cables.with_noun("cable", "cables")}")
  }

  names: List<Text> = range?.names() else [word]
  expected = "a label of 1 to 8 characters, from A to Z, a to z, 0 to 9 and the hyphen"
  names.map(name => {
    Label.of(name) else fail words.mistake("expected {expected}, but found '{name}'")
  })
}

// A label may clash with the number of a cable further down, so this waits for the whole file.
fn Reader.check_labels_differ(self) {
  claim succeeds == labeling.has_no_clash(@site)

  clash = labeling.first_clash(@site) else return
  (blamed, other) = @blame(clash)
  fail Mistake { line: @line_of(@site.connections[blamed]), message: @clash_message(blamed, other) }
}

// Returns the connection to blame, and then the other. The one that gives its label is the one to
// change, or the later if both do.
fn Reader.blame(self, clash: labeling.Clash) -> (Size, Size) {
  is_later_numbered = @site.connections[clash.later].label is none
  if is_later_numbered { (clash.earlier, clash.later) } else { (clash.later, clash.earlier) }
}

fn Reader.clash_message(self, blamed: Size, other: Size) -> Text {
  labels = labeling.assign(@site)
  (given, taken) = (labels[blamed], labels[other])
  connection = @site.connections[other]
  cable = "the cable from {@site.end_name(connection.from)}, on line {@line_of(connection)}"
  if given != taken {
    what = if connection.label is none { "number" } else { "label" }
    "'{given}' is the same in capitals as '{taken}', the {what} of {cable}. Choose another label"
  } else if connection.label is none {
    "'{given}' is the number of {cable}"
  } else {
    "'{given}' is already the label of {cable}"
  }
}

fn Reader.line_of(self, connection: Connection) -> Int {
  @taken_on_line.get(connection.from) else panic("a connection's ports are taken")
}

fn Reader.read_ends(self, edit words: Words) -> List<End> {
  word = words.word("DEVICE:PORT")
  (owner, some(ports)) =
    word.cut(':') else fail words.mistake("expected DEVICE:PORT, but found '{word}'")
  if not @owners.has(owner) { fail unknown_name(words, "device", owner) }
  words.expand(ports).map(name => {
    @ports.get((owner, name)) else fail words.mistake("{owner} has no port named '{name}'")
  })
}

fn Reader.connect(edit self, words: Words, from: End, to: End, slack: Length, label: Label?) {
  if from is :outside(_) and to is :outside(_) {
    both = "{@site.end_name(from)} and {@site.end_name(to)}"
    fail words.mistake("{both} are both outside, and a cable needs a device at one end")
  }

  cable_type = @site.cable_type_at(from)
  if @site.cable_type_at(to) != cable_type {
    fail words.mistake("{@what_fits(from)}, but {@what_fits(to)}")
  }

  for end in [from, to] {
    if @taken_on_line.get(end) is some(line) {
      fail words.mistake("{@site.end_name(end)} is already connected, on line {line}")
    }

    @taken_on_line[end] = words.line
  }

  if from is :device(end) { @check_depth(end) }
  if to is :device(end) { @check_depth(end) }
  @site.connections.push(Connection { from, to, cable_type, slack, label })
}

// The device's line is blamed, since that's the one to change.
fn Reader.check_depth(self, end: DevicePort) {
  device = @site.devices[end.device]
  if @site.port(end).face == :front or device.depth != :unstated { return }
  problem = "{device.name} has a cable on its rear, so it needs a depth"
  advice = "After its weight, add one such as 'depth 300mm'"
  other = "or 'depth full' if its rear ports are at the back of the rack"
  fail Mistake { line: @device_lines[end.device], message: "{problem}. {advice}, {other}" }
}

fn Reader.what_fits(self, end: End) -> Text {
  "{@site.end_name(end)} takes {@site.cable_types[@site.cable_type_at(end)].name}"
}
