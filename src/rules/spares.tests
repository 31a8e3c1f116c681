// Spares: how they're asked for, how they're packed, and what they leave alone. src/report.tests
// checks their counts on random sites, and ports.tests has a spare line that's joined to ports.
import server/scenarios { CommandResult }
import ../drawing
import ../main { refusal, run_on, two_racks, with_tool }
import ../plan
import ../report
import ../samples
import ../search
import ../site
import ../site_file { complaint, ports, read, start }

test "a type's spares are a whole share, given once below its stock" {
  share = each(1, 10, 100)
  expect read("{start}{ports}spare iec {share}%").cable_types.map(found => found.spare_share)
    == [0, share]
  expect complaint("spare iec 10%\n{ports}") == "3: no cable type named 'iec' is listed above"
  expect complaint("{ports}spare iec 10%\nspare cat6 10%\nspare iec {share}%")
    == "10: there's already a spare line for iec"
}

test "any other share is refused" {
  share =
    each("0%", "101%", "10", "%", "-5%", "+5%", "2.5%", "10.0%", "10%%", "99999999999999999999%")
  expect complaint("{ports}spare iec {share}")
    == "8: expected a whole share from 1% to 100%, but found '{share}'"
}

test "a second spare line for a type exits with 2" with scenarios {
  with_tool(() => {
    expect run_on("{two_racks}\nspare iec 10%\nspare iec 20%")
      == refusal(2, "site:16: there's already a spare line for iec")
  })
}

test "spares are rounded up for each line, and have a column of their own" with scenarios {
  with_tool(() => {
    more = """
      device panel 1U 1kg in A at 4
        front cat6 1..48
      connect panel:1..23 panel:25..47
      connect panel:24 panel:48 slack 4m
      spare cat6 50%
      """
    expect run_on("{two_racks}\n{more}").stdout.ends_with("""
      PACKING LIST: 39 cables (13 spare)
        [ ]   1 x  iec   3ft            P1
        [ ]  30 x  cat6   1m  10 spare  D5 D6 D7 D8 D9 D10 D11 D12 D13 D14 D15 D16 D17 D18 D19 D20
                                        D21 D22 D23 D24
        [ ]   5 x  cat6   3m   2 spare  D2 D3 D4
        [ ]   3 x  cat6   5m   1 spare  D1 D25

      """)
  })
}

test "a type with no cables gets no spares" with scenarios {
  with_tool(() => {
    expect run_on("{two_racks}\nstock om4 data 2m\nspare om4 100%") == run_on(two_racks)
  })
}

test "outside cables get spares too" with scenarios {
  with_tool(() => {
    site = """
      rack A 2U 100kg
      stock iec power 2m 4m
      stock cat6 data 1m 2m 3m
      stock om4 data 2m
      spare cat6 10%
      spare om4 50%
      device panel 1U 1kg in A at 2
        front cat6 1..24
      device switch 1U 4kg depth full in A at 1
        front cat6 1..24
        rear iec psu
      outside mains left 2m iec 1
      outside office right 1m cat6 1
      slack 100mm
      connect mains:1 switch:psu
      connect panel:14..24 switch:14..24
      connect panel:1..10 switch:1..10 slack 500mm
      connect switch:11 office:1
      """
    stdout = """
      RACK A: 2 of 2U, 5 kg of 100 kg
        U2  panel   1 kg
        U1  switch  4 kg

      POWER RUNS (left and right are as seen from the front)
        Label  From                   To                     Via                 Route    Slack    Cable
        P1     mains:1  outside left  switch:psu  A U1 rear  power tray, A left  3.167 m  0.100 m  iec 4m

      DATA RUNS (left and right are as seen from the front)
        Label  From                   To                        Via                 Route    Slack    Cable
        D1     panel:14   A U2 front  switch:14  A U1 front     A right             0.531 m  0.100 m  cat6 1m
        D2     panel:15   A U2 front  switch:15  A U1 front     A right             0.495 m  0.100 m  cat6 1m
        D3     panel:16   A U2 front  switch:16  A U1 front     A right             0.458 m  0.100 m  cat6 1m
        D4     panel:17   A U2 front  switch:17  A U1 front     A right             0.421 m  0.100 m  cat6 1m
        D5     panel:18   A U2 front  switch:18  A U1 front     A right             0.385 m  0.100 m  cat6 1m
        D6     panel:19   A U2 front  switch:19  A U1 front     A right             0.348 m  0.100 m  cat6 1m
        D7     panel:20   A U2 front  switch:20  A U1 front     A right             0.311 m  0.100 m  cat6 1m
        D8     panel:21   A U2 front  switch:21  A U1 front     A right             0.275 m  0.100 m  cat6 1m
        D9     panel:22   A U2 front  switch:22  A U1 front     A right             0.238 m  0.100 m  cat6 1m
        D10    panel:23   A U2 front  switch:23  A U1 front     A right             0.201 m  0.100 m  cat6 1m
        D11    panel:24   A U2 front  switch:24  A U1 front     A right             0.165 m  0.100 m  cat6 1m
        D12    panel:1    A U2 front  switch:1   A U1 front     A right             1.008 m  0.500 m  cat6 2m
        D13    panel:2    A U2 front  switch:2   A U1 front     A right             0.971 m  0.500 m  cat6 2m
        D14    panel:3    A U2 front  switch:3   A U1 front     A right             0.935 m  0.500 m  cat6 2m
        D15    panel:4    A U2 front  switch:4   A U1 front     A right             0.898 m  0.500 m  cat6 2m
        D16    panel:5    A U2 front  switch:5   A U1 front     A right             0.861 m  0.500 m  cat6 2m
        D17    panel:6    A U2 front  switch:6   A U1 front     A right             0.825 m  0.500 m  cat6 2m
        D18    panel:7    A U2 front  switch:7   A U1 front     A right             0.788 m  0.500 m  cat6 2m
        D19    panel:8    A U2 front  switch:8   A U1 front     A right             0.751 m  0.500 m  cat6 2m
        D20    panel:9    A U2 front  switch:9   A U1 front     A right             0.715 m  0.500 m  cat6 2m
        D21    panel:10   A U2 front  switch:10  A U1 front     A right             0.678 m  0.500 m  cat6 2m
        D22    switch:11  A U1 front  office:1   outside right  A right, data tray  2.495 m  0.100 m  cat6 3m

      PACKING LIST: 27 cables (4 spare)
        [ ]   1 x  iec   4m           P1
        [ ]  13 x  cat6  1m  2 spare  D1 D2 D3 D4 D5 D6 D7 D8 D9 D10 D11
        [ ]  11 x  cat6  2m  1 spare  D12 D13 D14 D15 D16 D17 D18 D19 D20 D21
        [ ]   2 x  cat6  3m  1 spare  D22

      """
    expect run_on(site) == CommandResult { stdout }
  })
}

test "spares change nothing but the packing list" (seed: u32, face: site.Face) {
  lines = samples.generate(seed).text.lines().filter(line => not line.trim().starts_with("spare"))
  (without, with_spares) = ("", "\nspare iec 100%\nspare cat6 10%\nspare om4 1%")
  plans = [without, with_spares].map(spares => {
    plan.make(site_file.read("{lines.join("\n")}{spares}"), search.Options { moves_per_device: 20 })
  })

  expect report.text(plans[0]).cut_text("PACKING").0 == report.text(plans[1]).cut_text("PACKING").0
  expect drawing.draw(plans[0], face) == drawing.draw(plans[1], face)
}
