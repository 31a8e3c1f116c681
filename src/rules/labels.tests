// Labels: how they're given, when they clash, and how they're printed. src/drawing.tests checks how
// they're drawn.
import server/scenarios { CommandResult }
import ../labeling
import ../main { rack_and_stock, refusal, run_on, two_panels, with_tool }
import ../plan
import ../samples
import ../search
import ../site_file { complaint, read, start }

// With `start`, this fills lines 1 to 11.
const panels = """
  stock cat6 data 1m
  stock iec power 1m
  device a 1U 1kg
  front cat6 1..12
  front iec in
  device b 1U 1kg
  front cat6 1..12
  front iec out
  slack 0m

  """

fn labels_in(lines: Str) -> List<Text> { labeling.assign(read("{start}{panels}{lines}")) }

test "a label is read as it was written, after any slack" {
  label = each("MAINS-A", "x", "-", "007", "azAZ09-8", "label", "slack", "D2")
  expect labels_in("connect a:1 b:1 {each("", "slack 1m")} label {label} # note") == [label]
}

test "any other label is refused" {
  expected = "a label of 1 to 8 characters, from A to Z, a to z, 0 to 9 and the hyphen"
  label = each("NINE-LONG", "A/1", "A_1", "A.1", "a:1", "é", "٣", "@", "[", "`", "\{")
  expect complaint("{panels}connect a:1 b:1 label {label}")
    == "12: expected {expected}, but found '{label}'"
}

test "a label is one word, at the end of its line" {
  connect = "{panels}connect a:1 b:1 label"
  expect complaint("{connect} {each("", "#1")}") == "12: expected a label, but the line ends"
  expect complaint("{connect} A B") == "12: didn't expect 'B' here"
  expect complaint("{connect} A slack 1m") == "12: didn't expect 'slack' here"
  expect complaint("{connect} A label B") == "12: didn't expect 'label' here"
}

test "a range of labels is written like a range of ports" {
  (range, labels) = each(
    ("OF08..10", "OF08 OF09 OF10"),
    ("9..11", "9 10 11"),
    ("A-1-0..2", "A-1-0 A-1-1 A-1-2"),
    ("99999997..99999999", "99999997 99999998 99999999"),
  )

  expect labels_in("connect a:1..3 b:4..6 label {range}").join(" ") == labels
  expect labels_in("connect a:1 b:1 label A7..7") == ["A7"]
}

test "a line has to give as many labels as it has cables" {
  connect = "{panels}connect a:1..2 b:1..2 label"
  expect complaint("{connect} A") == "12: can't give 1 label to 2 cables"
  expect complaint("{connect} A1..3") == "12: can't give 3 labels to 2 cables"
  expect complaint("{connect} 0..99999999") == "12: can't give 100,000,000 labels to 2 cables"
  expect complaint("{panels}connect a:1 b:1 label A1..2") == "12: can't give 2 labels to 1 cable"
}

test "a range of labels has to rise, and each of its labels is checked" {
  connect = "{panels}connect a:1..2 b:1..2 label"
  range = each("A2..1", "A..B", "A1..", "..2", "A1..A2", "99999999..100000000", "1..2..3")
  expect complaint("{connect} {range}").starts_with("12: expected a rising range")
  expect complaint("{connect} A_1..2").ends_with("but found 'A_1'")
  expect complaint("{connect} A1..2\nconnect a:3..4 b:3..4 label A2..3")
    == "13: 'A2' is already the label of the cable from a:2, on line 12"
}

test "a mistake in a label exits with 2, and gives its line" with scenarios {
  with_tool(() => {
    site = """
      {rack_and_stock}
      device panel 1U 1kg in A at 12
        front cat6 1..6
      device switch 1U 4kg in A at 11
        front cat6 1..6
      slack 200mm
      connect
      """
    expected = "a label of 1 to 8 characters, from A to Z, a to z, 0 to 9 and the hyphen"
    expect run_on("{site} panel:1 switch:1 label A/1")
      == refusal(2, "site:9: expected {expected}, but found 'A/1'")
    expect run_on("{site} panel:1..2 switch:1..2 label OFFICE-9..10")
      == refusal(2, "site:9: expected {expected}, but found 'OFFICE-10'")
    expect run_on("{site} panel:1..3 switch:1..3 label OF1..2")
      == refusal(2, "site:9: can't give 2 labels to 3 cables")
    expect run_on("{site} panel:1 switch:1 label D1\nconnect panel:2 switch:2")
      == refusal(2, "site:9: 'D1' is the number of the cable from panel:2, on line 10")
  })
}

test "a label can't be given twice, even to power and to data" {
  first = "connect a:1 b:1 label X\n"
  expect complaint("{panels}{first}connect {each("a:2 b:2", "a:in b:out")} label X")
    == "13: 'X' is already the label of the cable from a:1, on line 12"
  expect complaint("{panels}{first}connect {each("a:2 b:2", "a:in b:out")} label x").starts_with(
    "13: 'x' is the same in capitals as 'X', the label of the cable from a:1, on line 12"
  )
}

test "a label can't be another cable's number, above or below it" {
  numbered = "connect a:1..2 b:1..2"
  own = "connect {each("a:3 b:3", "a:in b:out")} label"
  expect complaint("{panels}{numbered}\n{own} D2")
    == "13: 'D2' is the number of the cable from a:2, on line 12"
  expect complaint("{panels}{own} D2\n{numbered}")
    == "12: 'D2' is the number of the cable from a:2, on line 13"

  problem = "'d2' is the same in capitals as 'D2', the number of the cable from a:2"
  expect complaint("{panels}{numbered}\n{own} d2").starts_with("13: {problem}, on line 12")
  expect complaint("{panels}{own} d2\n{numbered}").starts_with("12: {problem}, on line 13")

  free = each("D3", "D02", "d3", "P1")
  expect labels_in("{own} {free}\n{numbered}") == [free, "D1", "D2"]
}

test "labels that differ only in case exit with 2" with scenarios {
  with_tool(() => {
    advice = "Choose another label"
    numbered = "'d1' is the same in capitals as 'D1', the number of the cable from a:1, on line 10"
    expect run_on("{two_panels}connect a:2 b:2 label d1\nconnect a:1 b:1\n")
      == refusal(2, "site:9: {numbered}. {advice}")

    lines = "connect a:1..2 b:1..2 label Of1..2\nconnect a:3 b:3\nconnect a:4 b:4 label oF2\n"
    given = "'oF2' is the same in capitals as 'Of2', the label of the cable from a:2, on line 9"
    expect run_on("{two_panels}{lines}") == refusal(2, "site:11: {given}. {advice}")
  })
}

test "a cable with its own label keeps its place in the file's order" with scenarios {
  with_tool(() => {
    site = """
      {rack_and_stock}
      outside mains left 1m iec 1
      device ups 2U 30kg depth full in A at 1
        rear iec in out1..2
      device server 2U 20kg depth full in A at 3
        rear iec psu1..2
      slack 200mm
      connect ups:out1 server:psu1
      connect mains:1 ups:in label MAINS-A
      connect ups:out2 server:psu2
      """
    stdout = """
      RACK A: 4 of 12U, 50 kg of 150 kg
        U3-4  server  20 kg
        U1-2  ups     30 kg

      POWER RUNS (left and right are as seen from the front)
        Label    From                    To                      Via                 Route    Slack    Cable
        P1       ups:out1  A U1 rear     server:psu1  A U3 rear  A left              0.741 m  0.200 m  iec 1m
        MAINS-A  mains:1   outside left  ups:in       A U1 rear  power tray, A left  2.736 m  0.200 m  iec 3m
        P2       ups:out2  A U1 rear     server:psu2  A U3 rear  A left              0.374 m  0.200 m  iec 1m

      PACKING LIST: 3 cables
        [ ]  2 x  iec  1m  P1 P2
        [ ]  1 x  iec  3m  MAINS-A

      """
    expect run_on(site) == CommandResult { stdout }
  })
}

test "a range of ports takes a range of labels, paired in order" with scenarios {
  with_tool(() => {
    site = """
      {rack_and_stock}
      spare cat6 25%
      device panel 1U 1kg in A at 12
        front cat6 1..6
      device switch 1U 4kg in A at 11
        front cat6 1..6
      slack 200mm
      connect panel:6 switch:6 slack 600mm label uplink-1
      connect panel:1..3 switch:1..3 label OF08..10
      connect panel:4..5 switch:4..5
      """
    stdout = """
      RACK A: 2 of 12U, 5 kg of 150 kg
        U12  panel   1 kg
        U11  switch  4 kg

      DATA RUNS (left and right are as seen from the front)
        Label     From                  To                     Via      Route    Slack    Cable
        uplink-1  panel:6  A U12 front  switch:6  A U11 front  A right  0.220 m  0.600 m  cat6 1m
        OF08      panel:1  A U12 front  switch:1  A U11 front  A right  0.953 m  0.200 m  cat6 2m
        OF09      panel:2  A U12 front  switch:2  A U11 front  A right  0.806 m  0.200 m  cat6 2m
        OF10      panel:3  A U12 front  switch:3  A U11 front  A right  0.660 m  0.200 m  cat6 1m
        D1        panel:4  A U12 front  switch:4  A U11 front  A right  0.513 m  0.200 m  cat6 1m
        D2        panel:5  A U12 front  switch:5  A U11 front  A right  0.366 m  0.200 m  cat6 1m

      PACKING LIST: 8 cables (2 spare)
        [ ]  5 x  cat6  1m  1 spare  uplink-1 OF10 D1 D2
        [ ]  3 x  cat6  2m  1 spare  OF08 OF09

      """
    expect run_on(site) == CommandResult { stdout }
  })
}

test "a device or a port may be named label, and a label may be a number" with scenarios {
  with_tool(() => {
    site = """
      {rack_and_stock}
      device label 1U 1kg in A at 2
        front cat6 label spare 1
      device switch 1U 4kg in A at 1
        front cat6 1..2 label
      slack 100mm
      connect label:label switch:label
      connect label:spare switch:1 label 7
      connect label:1 switch:2
      """
    stdout = """
      RACK A: 2 of 12U, 5 kg of 150 kg
        U2  label   1 kg
        U1  switch  4 kg

      DATA RUNS (left and right are as seen from the front)
        Label  From                     To                        Via      Route    Slack    Cable
        D1     label:label  A U2 front  switch:label  A U1 front  A right  0.586 m  0.100 m  cat6 1m
        7      label:spare  A U2 front  switch:1      A U1 front  A right  0.733 m  0.100 m  cat6 1m
        D2     label:1      A U2 front  switch:2      A U1 front  A right  0.440 m  0.100 m  cat6 1m

      PACKING LIST: 3 cables
        [ ]  3 x  cat6  1m  D1 7 D2

      """
    expect run_on(site) == CommandResult { stdout }
  })
}

test "labels change no layout, route or length" (seed: u32) {
  lines = samples.generate(seed).text.lines().map(line => copy line.cut_text(" label ").0)
  unlabeled = plan.make(site_file.read(lines.join("\n")), search.Options { moves_per_device: 20 })
  labeled = samples.planned(seed)
  expect unlabeled.site.connections.all(cable => cable.label is none)
  expect labeled.spots == unlabeled.spots
  expect labeled.runs.map(run => (run.route, run.stock))
    == unlabeled.runs.map(run => (run.route, run.stock))
}
