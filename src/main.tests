// These tests run the real main on a simulated machine. Those of a single rule are in rules/, and
// those of the save in saving.tests. They share the helpers and sites at the top of this file.
import server/scenarios { CommandResult, read_file, run_command, write_file }

pub fn with_tool(scene: fn()) { scenarios.run(main, autostart: false, scene) }

pub fn run_on(site: Str) -> CommandResult {
  write_file("site", site)
  run_command("site")
}

pub fn refusal(exit_code: Int, message: Str) -> CommandResult {
  CommandResult { exit_code, stderr: "rackplan: {message}\n" }
}

// This fills lines 1 to 3.
pub const rack_and_stock = """
  rack A 12U 150kg
  stock iec power 1m 2m 3m 5m
  stock cat6 data 0.5m 1m 2m 3m
  """

// This fills lines 1 to 8.
pub const two_panels = """
  {rack_and_stock}
  device a 1U 1kg in A at 2
    front cat6 1..4
  device b 1U 4kg in A at 1
    front cat6 1..4
  slack 200mm

  """

// Every device is fixed, so the routes don't depend on the search.
pub const two_racks = """
  rack A 4U 50kg
  rack B 4U 50kg
  stock iec power 3ft 6ft
  stock cat6 data 1m 3m 5m
  device ups 2U 30kg depth full in A at 1
    rear iec out
  device switch 1U 4kg depth full in A at 3
    front cat6 1
    rear iec psu
  device radio 1U 2kg in B at 4
    front cat6 eth
  slack 300mm
  connect switch:1 radio:eth
  connect ups:out switch:psu
  """

// What a plan says

test "each rack is listed from the top down, with the heavy devices low" with scenarios {
  with_tool(() => {
    site = """
      title Pump house
      rack A 8U 60kg
      rack B 4U 60kg depth 300mm
      device switch 1U 4.5kg depth 400mm
      device ups 2U 30kg depth 400mm
      device modem 1U 1kg in A at 8
      """
    expect run_on(site).stdout == """
      Pump house

      RACK A: 4 of 8U, 35.5 kg of 60 kg
        U8    modem     1 kg
        U3    switch  4.5 kg
        U1-2  ups      30 kg

      RACK B: 0 of 4U, 0 kg of 60 kg

      PACKING LIST: 0 cables

      """
  })
}

test "each run is listed with its ends, its way and its cable" with scenarios {
  with_tool(() => {
    expect run_on(two_racks).stdout.contains("""
      POWER RUNS (left and right are as seen from the front)
        Label  From                To                     Via     Route    Slack    Cable
        P1     ups:out  A U1 rear  switch:psu  A U3 rear  A left  0.608 m  0.300 m  iec 3ft

      DATA RUNS (left and right are as seen from the front)
        Label  From                  To                     Via                          Route    Slack    Cable
        D1     switch:1  A U3 front  radio:eth  B U4 front  A right, data tray, B right  3.431 m  0.300 m  cat6 5m

      """)
  })
}

test "the packing list counts each stock cable, and says which runs take it" with scenarios {
  with_tool(() => {
    // The route from port k is 770.5 - 18.3k mm, so a 1m cable will do from port 4 on.
    more = """
      device panel 1U 1kg in A at 4
        front cat6 1..48
      connect panel:1..23 panel:25..47
      connect panel:24 panel:48 slack 4m
      """
    expect run_on("{two_racks}\n{more}").stdout.ends_with("""
      PACKING LIST: 26 cables
        [ ]   1 x  iec   3ft  P1
        [ ]  20 x  cat6   1m  D5 D6 D7 D8 D9 D10 D11 D12 D13 D14 D15 D16 D17 D18 D19 D20
                              D21 D22 D23 D24
        [ ]   3 x  cat6   3m  D2 D3 D4
        [ ]   2 x  cat6   5m  D1 D25

      """)
  })
}

test "a file from Windows is planned, with lengths in feet and centimeters" with scenarios {
  with_tool(() => {
    site = """
      rack A 4U 100kg depth 60cm
      rack B 4U 100kg gap 1ft power right
      stock iec power 3ft 6ft 10ft 15ft
      stock cat6 data 7ft 10ft 14ft
      device pdu 1U 3kg depth full in A at 1
        rear iec _ _ out1..2
      device switch 1U 4.5kg depth 30cm in A at 4
        front cat6 _ p01..02
        rear iec psu _ _ # on the left
      device server 2U 22kg depth 75cm
        rear iec _ psu
        rear cat6 eth
      slack 20cm
      connect pdu:out1 switch:psu
      connect pdu:out2 server:psu
      connect server:eth switch:p02

      """
    stdout = """
      RACK A: 2 of 4U, 7.5 kg of 100 kg
        U4  switch  4.5 kg
        U1  pdu       3 kg

      RACK B: 2 of 4U, 22 kg of 100 kg
        U1-2  server  22 kg

      POWER RUNS (left and right are as seen from the front)
        Label  From                 To                     Via                          Route    Slack    Cable
        P1     pdu:out1  A U1 rear  switch:psu  A U4 rear  A left                       1.067 m  0.200 m  iec 6ft
        P2     pdu:out2  A U1 rear  server:psu  B U1 rear  A left, power tray, B right  3.962 m  0.200 m  iec 15ft

      DATA RUNS (left and right are as seen from the front)
        Label  From                   To                      Via                         Route    Slack    Cable
        D1     server:eth  B U1 rear  switch:p02  A U4 front  B left, data tray, A right  3.218 m  0.200 m  cat6 14ft

      PACKING LIST: 3 cables
        [ ]  1 x  iec    6ft  P1
        [ ]  1 x  iec   15ft  P2
        [ ]  1 x  cat6  14ft  D1

      """
    expect run_on("\u{feff}{site.replace("\n", "\r\n")}") == CommandResult { stdout }
  })
}

// Options

test "--favor changes what the search gives up" with scenarios {
  with_tool(() => {
    write_file(
      "site",
      """
        rack A 20U 99kg
        stock cat6 data 0.5m 1m 2m
        device panel 1U 1kg in A at 20
          front cat6 1
        device switch 1U 5kg
          front cat6 1
        connect panel:1 switch:1 slack 0m
        """,
    )
    expect run_command("site --seed 7").stdout.contains("U1   switch")
    expect run_command("site --favor cables").stdout.contains("U19  switch")
    expect run_command("site --favor both").exit_code == 2
  })
}

const panel_and_server = """
  rack A 20U 150kg
  stock cat6 data 0.5m 1m 1.5m 2m
  device panel 1U 1kg in A at 20
    front cat6 1..2
  device server 2U 18kg
    front cat6 eth1..2
  slack 100mm
  connect panel:1..2 server:eth1..2
  """

test "favoring weight keeps a server low, on longer cables" with scenarios {
  with_tool(() => {
    stdout = """
      RACK A: 3 of 20U, 19 kg of 150 kg
        U20   panel    1 kg
        U1-2  server  18 kg

      DATA RUNS (left and right are as seen from the front)
        Label  From                  To                       Via      Route    Slack    Cable
        D1     panel:1  A U20 front  server:eth1  A U1 front  A right  1.584 m  0.100 m  cat6 2m
        D2     panel:2  A U20 front  server:eth2  A U1 front  A right  1.144 m  0.100 m  cat6 1.5m

      PACKING LIST: 2 cables
        [ ]  1 x  cat6  1.5m  D2
        [ ]  1 x  cat6    2m  D1

      """
    write_file("site", panel_and_server)
    expect run_command("site --favor weight --seed 7") == CommandResult { stdout }
  })
}

test "favoring cables lifts a server, and that's the plan that's saved" with scenarios {
  with_tool(() => {
    stdout = """
      RACK A: 3 of 20U, 19 kg of 150 kg
        U20     panel    1 kg
        U18-19  server  18 kg

      DATA RUNS (left and right are as seen from the front)
        Label  From                  To                        Via      Route    Slack    Cable
        D1     panel:1  A U20 front  server:eth1  A U18 front  A right  0.828 m  0.100 m  cat6 1m
        D2     panel:2  A U20 front  server:eth2  A U18 front  A right  0.388 m  0.100 m  cat6 0.5m

      PACKING LIST: 2 cables
        [ ]  1 x  cat6  0.5m  D2
        [ ]  1 x  cat6    1m  D1

      """
    write_file("site", panel_and_server)
    expect run_command("site --favor cables --out trip/racks") == CommandResult { stdout }
    expect read_file("trip/racks/plan.txt") == stdout
    for view in ["front", "rear"] {
      expect scenarios.holds(read_file("trip/racks/{view}.svg"), ">server<")
    }
  })
}

// Exit codes

test "a cable that can't reach stops the plan" with scenarios {
  with_tool(() => {
    message = """
      the search found no layout in which every cable reaches. In its best one:
        switch:1 to radio:eth needs 3.731 m with its slack, and the longest cat6 is 3m
      """
    expect run_on(two_racks.replace(" 5m", "")) == refusal(1, message)
  })
}

test "a group that fits in no rack, or not around a fixed device, stops the plan" with scenarios {
  with_tool(() => {
    site = """
      rack A 3U 50kg
      rack B 3U 50kg
      stock dac data 1m
      device a 2U 1kg
        front dac 1
      device b {each("2U 1kg", "1U 1kg in A at 2")}
        front dac 1
      connect a:1 b:1 slack 0m
      """
    refused = run_on(site)
    expect refused.exit_code == 1 and refused.stdout == ""
    expect refused.stderr.contains("the search found no layout in which every cable reaches")
  })
}

test "equipment that doesn't fit exits with 1" with scenarios {
  with_tool(() => {
    expect run_on("rack A 3U 50kg\ndevice a 2U 1kg\ndevice b 2U 1kg")
      == refusal(1, "the devices need 4U, and the racks have 3U")
  })
}

test "equipment that would overload a rack, however it's shared out, exits with 1" with scenarios {
  with_tool(() => {
    racks = "rack A 12U 50kg\nrack B 12U 50kg\n"
    expect run_on("{racks}device a 2U 30kg\ndevice b 2U 30kg\ndevice c 2U 30kg\n")
      == refusal(1, "every way to share out the devices leaves a rack short of slots or overloaded")
  })
}

test "input that can't be used exits with 2" with scenarios {
  with_tool(() => {
    expect run_command("x") == refusal(2, `"x": no such file or folder`)
    expect run_on("") == refusal(2, "site: there are no racks")
    expect run_on("\nrack A 4U 50kg x") == refusal(2, "site:2: didn't expect 'x' here")
  })
}

test "a port that's connected twice exits with 2, and gives both lines" with scenarios {
  with_tool(() => {
    expect run_on("{two_panels}connect a:1 b:1\nconnect a:2..3 b:2..3\nconnect a:4 b:3\n")
      == refusal(2, "site:11: b:3 is already connected, on line 10")
  })
}
