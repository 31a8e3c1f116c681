// Lines of ports. A port may have almost any name, so most of these tell a name from a slip.
import server/scenarios { CommandResult }
import ../main { rack_and_stock, refusal, run_on, two_panels, with_tool }
import ../site_file { complaint, ports, read, start, statements }
import ../words { Mistake }

test "ports take their places in order, and a range connects them in pairs" {
  found = read("""
    rack A 4U 50kg
    stock cat6 data 7ft 0.5m
    device panel 1U 1kg
      front cat6 _ p08..10
      rear cat6 back
      front cat6 last
    device switch 1U 4kg
      front cat6 1..3
    slack 200mm
    connect panel:p09..10 switch:1..2
    connect panel:last switch:3 slack 1m
    """)
  panel = found.devices[0]
  expect found.cable_types[0].stock.map(stock => stock.label) == ["0.5m", "7ft"]
  expect panel.ports.map(port => "{port.name} {port.face} {port.place}")
    == ["p08 front 1", "p09 front 2", "p10 front 3", "back rear 0", "last front 4"]
  expect panel.places(:front) == 5 and panel.places(:rear) == 1
  expect found.connections.map(c => "{found.end_name(c.from)} {found.end_name(c.to)} {c.slack}")
    == ["panel:p09 switch:1 200000", "panel:p10 switch:2 200000", "panel:last switch:3 1000000"]
}

test "a mistake in the ports names its line" {
  expect complaint("front cat5 a") == "3: no cable type named 'cat5' is listed above"
  expect complaint("{ports}rear cat6 4") == "8: switch already has a port named '4'"
  expect complaint("{ports}rear cat6 {each("9..5", "a..b", "5..", "5..10000", "e5..e6")}")
    .starts_with("8: expected a rising range")
  expect read("rear x a") fails Mistake { line: 1, message: "ports go below their device's line" }
}

test "a # in a port's name doesn't drop the rest of the line" {
  advice = "has a # in it. A name can't have one, and a comment needs a space before it"
  expect complaint("{ports}rear iec in#1 in#2") == "8: 'in#1' {advice}"
  expect complaint("{ports}slack 0m\nconnect switch:1 switch:2#b slack 2m")
    == "9: 'switch:2#b' {advice}"
  commented = each("#a#b\nslack 0m", "slack 0m #a#b", "slack 0m# note on psu#1")
  expect complaint("{ports}{commented}\nconnect switch:1 switch:2") == "none"
}

// Options and statements among the ports

test "an option or a second cable type isn't taken for more ports" {
  phrase = each("depth 300mm", "slack 2m", "in A", "iec psu2")
  expect complaint("{ports}rear cat6 console {phrase}")
    == "8: '{phrase}' doesn't belong among the ports. If those are ports, split the line between them"
}

test "a port can still be named like an option or a cable type" {
  found = read("""
    {start}{ports}
    rear iec in power data iec _
    rear cat6 depth
    rear cat6 1m front
    """)
  expect found.devices[1].ports[5..].map(port => port.name)
    == ["in", "power", "data", "iec", "depth", "1m", "front"]
}

test "ports that are named like the newer statements are still ports" {
  names = each(
    "spare a",
    "a spare b",
    "spare cat6 a",
    "spare 10%",
    "outside inside",
    "label A",
    "outside spare left",
  )
  found = read("{start}{ports}rear cat6 {names}")
  expect found.devices[1].ports[5..].map(port => port.name).join(" ") == names
  expect found.cable_types.all(cable_type => cable_type.spare_share == 0)
}

test "a spare line isn't taken for a device's ports" {
  line = "{each("front", "rear")} cat6 {each("", "5..8")} spare cat6 10% {each("", "9")}"
  expect complaint("{ports}{line}")
    == "8: 'spare' needs a line of its own, and doesn't belong among the ports"
}

test "a spare line isn't taken for an outside place's ports, though one may be named spare" {
  mains = "{ports}outside mains left 2m iec"
  expect complaint("{mains} 1..2 spare iec 10%")
    == "8: 'spare' needs a line of its own, and doesn't belong among the ports"
  expect read("{start}{mains} spare outside iec").outside_places[0].ports
    == ["spare", "outside", "iec"]
}

test "a spare line that's joined to a device's ports exits with 2" with scenarios {
  with_tool(() => {
    site = """
      {rack_and_stock}
      device panel 1U 1kg
        front cat6 1..4 spare cat6 10%
      slack 200mm
      connect panel:1 panel:2
      """
    expect run_on(site)
      == refusal(2, "site:5: 'spare' needs a line of its own, and doesn't belong among the ports")
  })
}

// Ranges that are written with a dash

test "a port is refused just if it has a digit before a dash, and ends in a digit" {
  line = each("front cat6", "rear cat6", "outside office left 1m cat6")
  for name in ["1-24", "1–24", "eth1-4", "eth1-eth4", "24-1", "1--2", "é1-é2", "a-1-b-007"] {
    problem = complaint("{ports}{line} a {name} b")
    expect problem.starts_with("8: '{name}' looks like a range")

    // The advice declares one port of that name.
    (_, some(advised)) = problem.trim_suffix("'").cut_last('\'') else panic("there's no advice")
    found = read("{start}{ports}{line} {advised}")
    declared = found.devices[1].ports[5..].map(port => port.name)
    expect declared + found.outside_places.flat_map(place => place.ports) == [name]
  }

  for name in ["psu-1", "psu–1", "-1", "1-", "1-a", "1-2a", "xe-0/0/1", "1_24", "1—24", "1-1..3"] {
    expect complaint("{ports}{line} a {name} b") == "none"
  }
}

test "a dashed name whose number is too high for a range has to be changed" {
  expect complaint("{ports}front cat6 1-9999").ends_with("write '1-9999..9999'")
  expect complaint("{ports}front cat6 1-{each("10000", "99999999999999999999")}")
    .ends_with("rename the port, since a range only goes up to 9999")
}

test "any other name may look like a dashed range" {
  found = read("""
    rack 1-2 1U 9kg
    stock 5-15 power 1m
    device 3-4 1U 1kg in 1-2
      front 5-15 1-24..24
    outside 6-7 left 0m 5-15 1-1..3
    connect 3-4:1-24 6-7:1-2 slack 0m label 8-9
    """)
  expect found.connections.map(c => (found.end_name(c.from), found.end_name(c.to), c.label))
    == [("3-4:1-24", "6-7:1-2", "8-9")]
}

test "any range of ports that's written with a dash is refused, by its line" (
  seed: u32,
  pick: u16,
) {
  var lines = statements(seed)
  with_ranges = List.filled_by(lines.size, i => i).filter(i => {
    lines[i].cut(' ').0 is "front" | "rear" | "outside" and lines[i].contains("..")
  })

  if with_ranges.is_empty() { return }
  index = with_ranges[pick % with_ranges.size]

  // The samples' ports all start with p, which may be repeated after the dash, or left off both
  // ends.
  (before, some(after)) = lines[index].cut_text("..") else panic("the line has a range")
  (first, prefix) = each((before, ""), (before, "p"), (before.replace(" p", " "), ""))
  miswritten = "{first}{each("-", "–")}{prefix}{after}"
  lines[index] = miswritten
  expect read(lines.join("\n")) fails Mistake { line, .. } and line == index + 1
}

test "a range that's written with a hyphen exits with 2, and doesn't pack one cable"
    with scenarios {
  with_tool(() => {
    problem = "looks like a range. Write one with two dots, as in 1..24 or eth1..4"
    panel = """
      {rack_and_stock}
      device panel 1U 1kg in A at 12
        front cat6 1-24
      device switch 1U 4kg in A at 11
        front cat6 1-24
      slack 200mm
      connect panel:1-24 switch:1-24
      """
    expect run_on(panel)
      == refusal(2, "site:5: '1-24' {problem}. If it's one port's name, write '1-24..24'")

    office = """
      {rack_and_stock}
      device switch 1U 4kg in A at 11
        front cat6 1..4
      outside office right 1m cat6 eth1-eth4
      slack 200mm
      connect switch:1 office:eth1-eth4
      """
    expect run_on(office)
      == refusal(2, "site:6: 'eth1-eth4' {problem}. If it's one port's name, write 'eth1-eth4..4'")
  })
}

test "names, titles and labels that come close to a mistake are printed as written" with scenarios {
  with_tool(() => {
    site = """
      title How we connect pit: east and west
      {rack_and_stock}
      device panel1-2 1U 1kg in A at 12
        front cat6 1-1..3 1-24..24
      device switch 1U 4kg depth 300mm in A at 11
        front cat6 xe-0/0/1 1..3
        rear iec psu-1
      slack 200mm
      connect panel1-2:1-24 switch:xe-0/0/1 label A1-24
      connect panel1-2:1-1 switch:1
      connect panel1-2:1-2 switch:2 label d2
      """
    stdout = """
      How we connect pit: east and west

      RACK A: 2 of 12U, 5 kg of 150 kg
        U12  panel1-2  1 kg
        U11  switch    4 kg

      DATA RUNS (left and right are as seen from the front)
        Label  From                        To                            Via      Route    Slack    Cable
        A1-24  panel1-2:1-24  A U12 front  switch:xe-0/0/1  A U11 front  A right  0.586 m  0.200 m  cat6 1m
        D1     panel1-2:1-1   A U12 front  switch:1         A U11 front  A right  0.806 m  0.200 m  cat6 2m
        d2     panel1-2:1-2   A U12 front  switch:2         A U11 front  A right  0.586 m  0.200 m  cat6 1m

      LEFT UNPLUGGED
        switch  power  psu-1

      PACKING LIST: 3 cables
        [ ]  2 x  cat6  1m  A1-24 d2
        [ ]  1 x  cat6  2m  D1

      """
    expect run_on(site) == CommandResult { stdout }
  })
}

// Several mistakes on one line

test "of several mistakes among the ports, the one furthest to the left is reported" {
  (words, start_of_message) = each(
    ("1-24 9..5", "'1-24' looks like a range"),
    ("9..5 1-24", "expected a rising range"),
    ("depth 3m 1-24", "'depth 3m' doesn't belong"),
    ("1-24 a depth 3m", "'1-24' looks like a range"),
    ("1-24 3m", "'1-24 3m' doesn't belong"),
    ("a:b 1-24", "expected a name with no colon"),
  )

  expect complaint("{ports}rear cat6 {words}").starts_with("8: {start_of_message}")
}

test "a dashed range is reported before a spare line that's joined to its ports" with scenarios {
  with_tool(() => {
    more = "connect a:1 b:1\ndevice c 1U 1kg\n  front cat6 spare cat6 10% 1-24\n"
    problem = "'1-24' looks like a range. Write one with two dots, as in 1..24 or eth1..4"
    expect run_on("{two_panels}{more}")
      == refusal(2, "site:11: {problem}. If it's one port's name, write '1-24..24'")
  })
}
