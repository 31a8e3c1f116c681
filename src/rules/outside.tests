// Outside places, and the cables that go to them.
import server/scenarios { CommandResult }
import ../main { refusal, run_on, with_tool }
import ../site { OutsidePlace }
import ../site_file { complaint, ports, read, start }

test "an outside place has a side, a distance, and ports as on a front line" {
  found =
    read("{start}{ports}outside mains left 2m iec 1..2\noutside telco right 0m cat6 a _ b08..09")
  expect found.outside_places == [
    OutsidePlace {
      name: "mains",
      side: :left,
      distance: 2_000_000,
      cable_type: 1,
      ports: ["1", "2"],
    },
    OutsidePlace {
      name: "telco",
      side: :right,
      distance: 0,
      cable_type: 0,
      ports: ["a", "b08", "b09"],
    },
  ]
}

test "a mistake in an outside place names its line" {
  mains = "{ports}outside mains"
  expect complaint("{mains} up 2m iec 1") == "8: expected left or right, but found 'up'"
  expect complaint("{mains} left iec 1").starts_with("8: expected a length")
  expect complaint("{mains} left 2m c13 1") == "8: no cable type named 'c13' is listed above"
  expect complaint("{mains} left 2m iec").ends_with("but the line ends")
  expect complaint("{mains} left 2m iec 1..2 2") == "8: mains already has a port named '2'"
  expect complaint("{mains} left 2m iec 1 cat6 wan").starts_with("8: 'cat6 wan' doesn't belong")
}

test "a place can't share a name with a device or another place" {
  mains = "{ports}outside mains left 2m iec 1\n"
  expect complaint("{mains}outside ups left 2m iec 1") == "9: there's already a device named 'ups'"
  expect complaint("{mains}{each("device mains 1U 1kg", "outside mains right 1m iec 2")}")
    == "9: there's already a place named 'mains'"
}

test "a line of ports below an outside line needs a device between them" {
  mains = "{ports}outside mains left 2m iec 1\n"
  line = "{each("front", "rear")} iec 2"
  expect complaint("{mains}{each("", "tray data 1m")}\n{line}")
    == "10: ports go below their device's line"
  expect read("{start}{mains}device pdu 1U 1kg\n{line}").devices[2].ports.size == 1
}

test "an outside port is connected like any other, but only to a device" {
  connect =
    "{ports}outside mains left 2m iec 1..2\noutside telco left 2m cat6 1..2\nslack 0m\nconnect"
  expect complaint("{connect} telco:1..2 switch:1..2\nconnect switch:3 telco:2")
    == "12: telco:2 is already connected, on line 11"
  expect complaint("{connect} mains:3 switch:psu") == "11: mains has no port named '3'"
  expect complaint("{connect} mains:1 switch:1") == "11: mains:1 takes iec, but switch:1 takes cat6"
  expect complaint("{connect} {each("mains:1 switch:psu", "switch:psu mains:1")}")
    .starts_with("5: switch has a cable on its rear")

  other = each("mains:2", "telco:1")
  expect complaint("{connect} mains:1 {other}")
    == "11: mains:1 and {other} are both outside, and a cable needs a device at one end"
}

const mains_feed = """
  rack A 4U 100kg
  stock iec power 3m 4m 5m
  device ups 2U 30kg depth 700mm in A at 1
    rear iec in
  outside mains left 2m iec 1
  slack 200mm
  connect mains:1 ups:in
  """

test "a mistake in an outside place exits with 2, and gives its line" with scenarios {
  with_tool(() => {
    generator = "outside generator right 5m iec out feed\nconnect generator:out generator:feed"
    both = "generator:out and generator:feed are both outside"
    expect run_on("{mains_feed}\n{generator}")
      == refusal(2, "site:9: {both}, and a cable needs a device at one end")
    expect run_on(mains_feed.replace("slack", "  rear iec 2\nslack"))
      == refusal(2, "site:6: ports go below their device's line")
  })
}

test "a mains feed goes by the power tray, and is packed" with scenarios {
  with_tool(() => {
    stdout = """
      RACK A: 2 of 4U, 30 kg of 100 kg
        U1-2  ups  30 kg

      POWER RUNS (left and right are as seen from the front)
        Label  From                   To                 Via                 Route    Slack    Cable
        P1     mains:1  outside left  ups:in  A U1 rear  power tray, A left  3.534 m  0.200 m  iec 4m

      PACKING LIST: 1 cable
        [ ]  1 x  iec  4m  P1

      """
    expect run_on(mains_feed) == CommandResult { stdout }
  })
}

test "outside cables leave by either end of the row, and the first gap doesn't count"
    with scenarios {
  with_tool(() => {
    site = """
      rack A 6U 100kg width 800mm gap 1m
      rack B 4U 100kg depth 600mm gap 500mm power right
      stock iec power 1m 2m 3m 5m 8m
      stock cat6 data 2m 3m 5m 7m 10m
      outside telco right 10ft cat6 line1..3
      outside mains left 1.5m iec 1..2
      device router 1U 4kg depth 300mm in A at 6
        front cat6 wan1..2 lan
        rear iec psu
      device ups 2U 30kg depth full in B at 1
        rear iec in out1..2
      slack 300mm
      connect ups:out1 router:psu
      connect ups:in mains:2 slack 1m
      connect telco:line1..2 router:wan1..2
      """
    stdout = """
      RACK A: 1 of 6U, 4 kg of 100 kg
        U6  router  4 kg

      RACK B: 2 of 4U, 30 kg of 100 kg
        U1-2  ups  30 kg

      POWER RUNS (left and right are as seen from the front)
        Label  From                 To                        Via                          Route    Slack    Cable
        P1     ups:out1  B U1 rear  router:psu  A U6 rear     B right, power tray, A left  4.928 m  0.300 m  iec 8m
        P2     ups:in    B U1 rear  mains:2     outside left  B right, power tray          4.317 m  1.000 m  iec 8m

      DATA RUNS (left and right are as seen from the front)
        Label  From                        To                       Via                 Route    Slack    Cable
        D1     telco:line1  outside right  router:wan1  A U6 front  data tray, A right  5.617 m  0.300 m  cat6 7m
        D2     telco:line2  outside right  router:wan2  A U6 front  data tray, A right  5.471 m  0.300 m  cat6 7m

      LEFT UNPLUGGED
        ups    power  out2
        telco  data   line3
        mains  power  1

      PACKING LIST: 4 cables
        [ ]  2 x  iec   8m  P1 P2
        [ ]  2 x  cat6  7m  D1 D2

      """
    expect run_on(site) == CommandResult { stdout }
  })
}

test "the search lifts a device for its outside cable, which has to reach" with scenarios {
  with_tool(() => {
    site = """
      rack A 2U 100kg
      rack B 3U 100kg
      stock iec power 3m
      device ups 1U 40kg
        front iec in
      outside mains right 1236.475mm iec 1
      slack 100mm
      connect ups:in mains:1
      """
    stdout = """
      RACK A: 0 of 2U, 0 kg of 100 kg

      RACK B: 1 of 3U, 40 kg of 100 kg
        U3  ups  40 kg

      POWER RUNS (left and right are as seen from the front)
        Label  From                To                      Via                 Route    Slack    Cable
        P1     ups:in  B U3 front  mains:1  outside right  B left, power tray  2.900 m  0.100 m  iec 3m

      PACKING LIST: 1 cable
        [ ]  1 x  iec  3m  P1

      """
    expect run_on(site) == CommandResult { stdout }

    message = """
      the search found no layout in which every cable reaches. In its best one:
        ups:in to mains:1 needs 3.001 m with its slack, and the longest iec is 3m
      """
    expect run_on(site.replace("1236.475mm", "1236.476mm")) == refusal(1, message)
  })
}
