const start = "rack A 12U 100kg\ndevice ups 2U 30kg\n"

// Returns the complaint about some lines that follow a valid start.
fn complaint(lines: Str) -> Text {
  _ = read("{start}{lines}") catch Mistake(mistake) { return "{mistake.line}: {mistake.message}" }
  "none"
}

test "racks and devices are read with their options" {
  found = read("""
    title  Pit 3   # a comment
    rack A 42U 600kg
    rack B 24U 250.5kg depth 60cm

    device ups 3U 45kg depth 500mm in B at 2
    device switch 1U 4.2kg in A
    """)
  expect found.title == "Pit 3"
  expect found.racks.map(rack => (rack.slots, rack.weight_limit, rack.depth))
    == [(42, 600_000, 1_000_000), (24, 250_500, 600_000)]
  expect found.devices[0] == Device {
    name: "ups",
    height: 3,
    weight: 45_000,
    depth: 500_000,
    pin: :at(Spot { rack: 1, slot: 2 }),
  }

  expect found.devices[1].pin == :in_rack(0) and found.devices[1].depth is none
}

test "a file from Windows reads the same" {
  expect read("\u{feff}{start.replace("\n", "\r\n")}") == read(start)
}

test "a mistake in a rack or a device names its line" {
  expect complaint("shelf A").starts_with("3: expected one of title, rack, ")
  expect complaint("\nrack A 1U 1kg") == "4: there's already a rack named 'A'"
  expect complaint("device ups 1U 1kg") == "3: there's already a device named 'ups'"
  expect complaint("device a:b 1U 1kg") == "3: expected a name with no colon, but found 'a:b'"
  expect complaint("device x") == "3: expected a height from 1U to 100U, but the line ends"
  expect complaint("device x 1U 1kg in B") == "3: no rack named 'B' is listed above"
  expect complaint("device x 1U 1kg in A at 0") == "3: expected a slot from 1 to 100, but found '0'"
  expect complaint("device x 1U 1kg at 3") == "3: didn't expect 'at' here"
  expect complaint("title a\ntitle b") == "4: there's already a title"
  expect complaint("title \u{1b}[2J") == "3: the line has a control character in it"
}

test "a site needs a rack and a device" {
  expect read("") fails Omission { message: "there are no racks" }
  expect read("rack A 1U 1kg") fails Omission { message: "there are no devices" }
}
