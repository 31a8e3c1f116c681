// Tests of the reader as a whole. Those of a single rule, such as titles or ports, are in rules/,
// and share the helpers at the top of this file.
import ./samples

pub const start = "rack A 12U 100kg\ndevice ups 2U 30kg\n"

// With `start`, this fills lines 1 to 7.
pub const ports = """
  stock cat6 data 1m
  stock iec power 1m
  device switch 1U 4kg
  front cat6 1..4
  rear iec psu

  """

// An editor may start a new line at any of these.
pub const line_breaks: [Str] = ["\r", "\u{b}", "\u{c}", "\u{85}", "\u{2028}", "\u{2029}"]

// Returns the complaint about some lines that follow a valid start.
pub fn complaint(lines: Str) -> Text {
  _ = read("{start}{lines}") catch Mistake(mistake) { return "{mistake.line}: {mistake.message}" }
  "none"
}

// A sample's statements, with no comments or empty lines. A title may have any words, so it's left
// out.
pub fn statements(seed: u32) -> List<Text> {
  lines = samples.generate(seed).text.lines().map(line => copy line.cut('#').0.trim())
  lines.filter(line => not line.is_empty() and not line.starts_with("title"))
}

// Whole files

test "a file is read as the site that it was written from" (seed: u32) {
  sample = samples.generate(seed)
  expect read(sample.text) == sample.site
  expect read(sample.text.trim_end().replace("\n", "\r\n")) == sample.site
}

test "a file from Windows reads the same" {
  expect read("\u{feff}{start.replace("\n", "\r\n")}") == read(start)
}

test "a site needs a rack and a device" {
  expect read("") fails Omission { message: "there are no racks" }
  expect read("rack A 1U 1kg") fails Omission { message: "there are no devices" }
}

// Racks, devices, stock and connections

test "racks and devices are read with their options" {
  found = read("""
    title  Pit 3
    rack A 42U 600kg   # a comment
    rack B 24U 250.5kg depth 60cm

    device ups 3U 45kg depth 500mm in B at 2
    device switch 1U 4.2kg in A
    """)
  expect found.title == "Pit 3"
  expect found.racks.map(rack => (rack.slots, rack.weight_limit, rack.depth))
    == [(42, 600_000, 1_000_000), (24, 250_500, 600_000)]
  expect found.devices[0] == Device {
    name: "ups",
    height: 3,
    weight: 45_000,
    depth: :exactly(500_000),
    pin: :at(Spot { rack: 1, slot: 2 }),
  }

  expect found.devices[1].pin == :in_rack(0) and found.devices[1].depth == :unstated
}

test "a row's measurements are read and checked" {
  found = read("{start}rack B 4U 9kg width 0.8m depth 1.2m gap 2m power right\ntray data 1m")
  expect found.racks[1] == Rack {
    name: "B",
    slots: 4,
    weight_limit: 9000,
    width: 800_000,
    depth: 1_200_000,
    gap: 2_000_000,
    power_side: :right,
  }

  expect found.power_tray == 300_000 and found.data_tray == 1_000_000
  expect complaint("rack B 4U 9kg width 480mm") == "3: a rack is at least 482.6mm wide"
  expect complaint("tray data 1m\ntray data 2m") == "4: there's already a data tray"
}

test "a mistake in a rack or a device names its line" {
  expect complaint("shelf A").starts_with("3: expected one of title, rack, ")
  expect complaint("\nrack A 1U 1kg") == "4: there's already a rack named 'A'"
  expect complaint("device ups 1U 1kg") == "3: there's already a device named 'ups'"
  expect complaint("device a:b 1U 1kg") == "3: expected a name with no colon, but found 'a:b'"
  expect complaint("device x") == "3: expected a height from 1U to 100U, but the line ends"
  expect complaint("device x 1U 1kg in B") == "3: no rack named 'B' is listed above"
  expect complaint("device x 1U 1kg in A at 0") == "3: expected a slot from 1 to 100, but found '0'"
  expect complaint("device x 1U 1kg at 3") == "3: didn't expect 'at' here"
}

test "a mistake in the stock names its line" {
  expect complaint("stock x fiber 1m") == "3: expected power or data, but found 'fiber'"
  expect complaint("stock x data").ends_with("but the line ends")
  expect complaint("stock x data 1m 100cm") == "3: 100cm is listed twice"
  expect complaint("stock x data 0m") == "3: a cable can't be 0m long"
}

test "a connection that couldn't be made is refused" {
  expect complaint("{ports}connect switch:1 switch:2")
    == "8: say how much slack to leave first, as in 'slack 300mm'"

  connect = "{ports}slack 0m\nconnect"
  expect complaint("{connect} switch:1 switch") == "9: expected DEVICE:PORT, but found 'switch'"
  expect complaint("{connect} switch:1 hub:1") == "9: no device named 'hub' is listed above"
  expect complaint("{connect} switch:1 switch:5") == "9: switch has no port named '5'"
  expect complaint("{connect} switch:1 switch:2..3") == "9: can't connect 1 port to 2"
  expect complaint("{connect} switch:1 switch:psu")
    == "9: switch:1 takes cat6, but switch:psu takes iec"
  expect complaint("{connect} switch:1 switch:1") == "9: switch:1 is already connected, on line 9"
  expect complaint("{connect} switch:1 switch:2\nconnect switch:3 switch:2")
    == "10: switch:2 is already connected, on line 9"
}

// Slips on any line

test "a stray word at the end of any statement is refused, by its line" (seed: u32, pick: u16) {
  var lines = samples.generate(seed).text.lines().map(line => copy line.cut('#').0)
  index = pick % lines.size
  if lines[index].contains("title") { return }
  lines[index].add(" stray:word")
  expect read(lines.join("\n")) fails Mistake { line, .. } and line == index + 1
}

test "two statements on one line are refused" (seed: u32, pick: u16) {
  var lines = statements(seed)
  index = pick % (lines.size - 1)
  next = lines.remove(index + 1)

  // These two make one valid statement, a connection with its own slack.
  if lines[index].starts_with("connect")
      and not lines[index].contains("slack")
      and not lines[index].contains("label")
      and next.starts_with("slack") {
    return
  }

  lines[index].add(" {next}")
  expect read(lines.join("\n")) fails Mistake { line, .. } and line == index + 1
}

test "an option is refused on any line but its own" (seed: u32, pick: u16) {
  (option, owners) = each(
    ("depth 0.3m", "rack device"),
    ("depth 300 mm", ""),
    ("depth full", "device"),
    ("width 70cm", "rack"),
    ("gap 1ft", "rack"),
    ("in R0", "device"),
    ("at 2", "device"),
    ("slack 2m", "connect"),
    ("label A", "connect front rear outside"),  // On a line of ports, it's two more of them.
  )

  var lines = statements(seed)
  index = pick % lines.size
  if owners.contains(lines[index].cut(' ').0) { return }
  lines[index].add(" {option}")
  expect read(lines.join("\n")) fails Mistake { line, .. } and line == index + 1
}

test "a # in the middle of any word but a title's is refused" (seed: u32, pick: u16) {
  text = "title S\n{statements(seed).join("\n")}"
  middles = List
    .filled_by(text.size - 1, i => i + 1)
    .filter(i => { not text[i - 1].is_space() and not text[i].is_space() })

  at = middles[pick % middles.size]
  expect read("{text[..at]}#{text[at..]}") fails Mistake { line, .. }
    and line == text[..at].count("\n") + 1
}

test "a comment can't hide what an editor shows as the next line" {
  line_break = each(line_breaks)
  expect complaint("{ports}slack 0m # uplink{line_break}connect switch:1 switch:2")
    == "8: the comment has an unusual line break in it, which would hide what follows"

  // With nothing after it, nothing is lost.
  expect read("{start}# uplink{line_break} \n") == read(start)
}
