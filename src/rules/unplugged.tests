// The plan's LEFT UNPLUGGED section. src/report.tests checks it against a model, on random sites.
import server/scenarios { CommandResult }
import ../main { rack_and_stock, run_on, two_racks, with_tool }

test "ports that may have been forgotten are pointed out" with scenarios {
  with_tool(() => {
    expect not run_on(two_racks).stdout.contains("UNPLUGGED")
    more = """
      device server 1U 9kg depth full
        rear iec psu1..2
        rear cat6 eth0..1
      device pdu 1U 2kg depth full
        rear iec 1
      device panel 1U 1kg
        front cat6 1..3
      connect pdu:1 server:psu1 slack 0m
      connect panel:1 panel:2
      """
    expect run_on("{two_racks}\n{more}").stdout.contains("""
      LEFT UNPLUGGED
        server  power  psu2
        server  data   eth0 eth1

      PACKING
      """)
  })
}

test "forgotten fibers are pointed out, though their device has copper" with scenarios {
  with_tool(() => {
    site = """
      {rack_and_stock}
      stock om4 data 1m 2m 3m
      stock dac data 1m 2m
      device switch 1U 4kg in A at 7
        front cat6 1..8
        front om4 sfp1..2
      device server 2U 20kg depth full in A at 5
        rear iec psu
        rear om4 fc1
        rear cat6 eth1..2
        front dac link
        front om4 fc2
        front cat6 console
      device storage 4U 40kg depth full in A at 1
        rear om4 fc1..2
        rear cat6 mgmt
      slack 200mm
      connect server:eth1 switch:1
      connect storage:fc1 switch:sfp1
      """
    stdout = """
      RACK A: 7 of 12U, 64 kg of 150 kg
        U7    switch    4 kg
        U5-6  server   20 kg
        U1-4  storage  40 kg

      DATA RUNS (left and right are as seen from the front)
        Label  From                    To                       Via      Route    Slack    Cable
        D1     server:eth1  A U5 rear  switch:1     A U7 front  A right  1.861 m  0.200 m  cat6 3m
        D2     storage:fc1  A U1 rear  switch:sfp1  A U7 front  A right  1.441 m  0.200 m  om4 2m

      LEFT UNPLUGGED
        server   power  psu
        server   data   fc1 link fc2
        storage  data   mgmt

      PACKING LIST: 2 cables
        [ ]  1 x  cat6  3m  D1
        [ ]  1 x  om4   2m  D2

      """
    expect run_on(site) == CommandResult { stdout }
  })
}

test "free outside ports are pointed out after the devices', in the file's order" with scenarios {
  with_tool(() => {
    more = """
      outside telco right 3m cat6 line1..2
      outside mains left 2m iec 1
      device pdu 1U 2kg
        rear iec in
      """
    expect run_on("{two_racks}\n{more}").stdout.contains("""
      LEFT UNPLUGGED
        pdu    power  in
        telco  data   line1 line2
        mains  power  1

      PACKING
      """)
  })
}
