// A cable on a device's rear is measured from a depth that the file gives.
import server/scenarios { CommandResult }
import ../main { refusal, run_on, with_tool }
import ../samples
import ../site { Device }
import ../site_file { complaint, read, start, statements }
import ../words { Mistake }

test "full is a device's depth, and no length anywhere else" {
  expect read("{start}device pdu 1U 1kg depth full in A").devices[1].depth == :full
  line = each(
    "rack B 1U 1kg depth full",
    "rack B 1U 1kg width full",
    "rack B 1U 1kg gap full",
    "tray data full",
    "stock x data full",
    "slack full",
  )

  expect complaint(line)
    == "3: expected a length such as 300mm, 1.5m or 7ft, up to 10000m, but found 'full'"
}

test "a depth can be left out just when its device has no cable on its rear" (seed: u32) {
  site = samples.generate(seed).site
  ends = site.connections.flat_map(cable => cable.device_ports())
  for index, device in site.devices {
    var lines = statements(seed)
    at = lines.find_where(line => line.starts_with("device {device.name} "))
      else panic("each device has a line")
    var parts = lines[at].words().map(word => copy word)
    if parts.find("depth") is some(option) { parts.remove_range(option, option + 2) }
    lines[at] = parts.join(" ")
    if ends.any(end => end.device == index and site.port(end).face == :rear) {
      expect read(lines.join("\n")) fails Mistake { line, message }
        and line == at + 1
        and message.starts_with("{device.name} has a cable on its rear")
    } else {
      expect read(lines.join("\n")).devices[index] == Device { ..device, depth: :unstated }
    }
  }
}

const pdu_and_switch = """
  rack A 2U 100kg
  stock iec power 0.5m 1m 1.5m 2m 3m
  device pdu 1U 3kg depth full
    rear iec out
  device switch 1U 4kg depth 300mm
    rear iec psu
  slack 100mm
  connect pdu:out switch:psu
  """

test "a rear cable goes to the back of the rack, which is where a full depth ends" with scenarios {
  with_tool(() => {
    stdout = """
      RACK A: 2 of 2U, 7 kg of 100 kg
        U2  pdu     3 kg
        U1  switch  4 kg

      POWER RUNS (left and right are as seen from the front)
        Label  From                To                     Via     Route    Slack    Cable
        P1     pdu:out  A U2 rear  switch:psu  A U1 rear  A left  1.286 m  0.100 m  iec 1.5m

      PACKING LIST: 1 cable
        [ ]  1 x  iec  1.5m  P1

      """
    expect run_on(pdu_and_switch) == CommandResult { stdout }
  })
}

test "a forgotten depth is refused, by its device's line" with scenarios {
  with_tool(() => {
    problem = "switch has a cable on its rear, so it needs a depth"
    advice = "After its weight, add one such as 'depth 300mm'"
    other = "or 'depth full' if its rear ports are at the back of the rack"
    expect run_on(pdu_and_switch.replace(" depth 300mm", ""))
      == refusal(2, "site:5: {problem}. {advice}, {other}")
  })
}

test "a device whose rear ports are free needs no depth" with scenarios {
  with_tool(() => {
    site = """
      rack A 3U 100kg depth 600mm
      stock iec power 0.5m 1m 1.5m 2m
      stock cat6 data 0.5m 1m 1.5m 2m
      device panel 1U 1kg in A at 3
        front cat6 1
        rear cat6 trunk
      device pdu 1U 3kg depth full in A at 2
        rear iec out
      device radio 1U 4kg depth 250mm in A at 1
        rear iec psu
        rear cat6 lan
      slack 2m
      connect pdu:out radio:psu slack 100mm
      connect radio:lan panel:1 slack 0m
      """
    stdout = """
      RACK A: 3 of 3U, 8 kg of 100 kg
        U3  panel  1 kg
        U2  pdu    3 kg
        U1  radio  4 kg

      POWER RUNS (left and right are as seen from the front)
        Label  From                To                    Via     Route    Slack    Cable
        P1     pdu:out  A U2 rear  radio:psu  A U1 rear  A left  1.046 m  0.100 m  iec 1.5m

      DATA RUNS (left and right are as seen from the front)
        Label  From                  To                   Via      Route    Slack    Cable
        D1     radio:lan  A U1 rear  panel:1  A U3 front  A right  1.691 m  0.000 m  cat6 2m

      PACKING LIST: 2 cables
        [ ]  1 x  iec   1.5m  P1
        [ ]  1 x  cat6    2m  D1

      """
    expect run_on(site) == CommandResult { stdout }
  })
}
