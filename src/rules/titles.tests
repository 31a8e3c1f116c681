// A title is read whole, and can't hide a connection.
import server/scenarios { CommandResult, read_file, run_command, write_file }
import ../main { refusal, run_on, two_panels, with_tool }
import ../site_file { complaint, line_breaks, ports, read, start, statements }
import ../words { Mistake }

const title_pieces: [Str] = ["Shaft", "2", "é", "#", " #", " ", "\t", "title", "connect a:1 b:1"]

type Picks = List<u8> where it.size <= 8

fn title_from(picks: Picks) -> Text {
  picks.map(pick => title_pieces[pick % title_pieces.size]).join("")
}

test "a title is all the words on its line and no more, unless it has a connection" (picks: Picks) {
  title = title_from(picks)
  text = "{start}{ports}\ttitle {title}\nconnect switch:1 switch:2 slack 0m # uplink"
  if title.contains("connect a:1 b:1") {
    expect read(text) fails Mistake { line: 8, .. }
    return
  }

  found = read(text)
  expect found.title == title.words().list().join(" ") and found.connections.size == 1
}

test "a title keeps its #, in the plan and in both views" with scenarios {
  with_tool(() => {
    site = """
      title Shaft #2, level#4
      rack A 1U 100kg # by the door
      rack B 1U 100kg
      tray power 600mm
      stock iec power 4m 5m
      stock cat6 data 3m 4m
      device ups 1U 9kg depth full in A
        rear iec out
        front cat6 mgmt
      device switch 1U 4kg depth 300mm in B
        rear iec psu
        front cat6 1
      slack 100mm
      connect ups:out switch:psu
      connect ups:mgmt switch:1
      """
    stdout = """
      Shaft #2, level#4

      RACK A: 1 of 1U, 9 kg of 100 kg
        U1  ups  9 kg

      RACK B: 1 of 1U, 4 kg of 100 kg
        U1  switch  4 kg

      POWER RUNS (left and right are as seen from the front)
        Label  From                To                     Via                         Route    Slack    Cable
        P1     ups:out  A U1 rear  switch:psu  B U1 rear  A left, power tray, B left  4.086 m  0.100 m  iec 5m

      DATA RUNS (left and right are as seen from the front)
        Label  From                  To                    Via                          Route    Slack    Cable
        D1     ups:mgmt  A U1 front  switch:1  B U1 front  A right, data tray, B right  3.386 m  0.100 m  cat6 4m

      PACKING LIST: 2 cables
        [ ]  1 x  iec   5m  P1
        [ ]  1 x  cat6  4m  D1

      """
    write_file("site", site)
    expect run_command("site --out out") == CommandResult { stdout }
    expect scenarios.holds(read_file("out/front.svg"), ">FRONT VIEW: Shaft #2, level#4</text>")
    expect scenarios.holds(read_file("out/rear.svg"), ">REAR VIEW: Shaft #2, level#4</text>")
  })
}

test "a second title is refused, and so is one with a control character" {
  expect complaint("title a\ntitle b") == "4: there's already a title"
  expect complaint("title \u{1b}[2J") == "3: the line has a control character in it"
}

test "a title may be nearly a connection, or have any other statement in it" {
  title = each(
    "How we connect pit: east and west",
    "Pit connect a:1",
    "connect a b:1",
    "connect to a:1 b:1",
    "a:1 b:1 connect",
    "Connect a:1 b:1",
    "connected a:1 b:1",
    "Pit spare cat6 10%",
  )

  expect read("{start}title {title}").title == title
  expect complaint("title {title} reconnect 9:00 :").starts_with("3: 'connect 9:00 :' in the title")
}

test "a title can't hide what an editor shows as the next line" (before: Picks, after: Picks) {
  hidden = "{each(line_breaks)}connect switch:1 switch:2 slack 0m {title_from(after)}"
  expect read("{start}{ports}title {title_from(before)}{hidden}") fails Mistake { line: 8, .. }
}

test "no connection is lost by joining it to the line above, even a title" (
  seed: u32,
  picks: Picks,
  pick: u16,
) {
  var lines = statements(seed)
  connects = List.filled_by(lines.size, i => i).filter(i => lines[i].starts_with("connect"))
  if connects.is_empty() { return }
  index = connects[pick % connects.size]
  if each(true, false) { lines.insert(index, "title {title_from(picks)}") }
  at = lines.find_where(line => line.starts_with("title")) else index - 1
  joined = lines.remove(at + 1)
  lines[at].add("{each("", " ", "\t")}{joined}")
  expect read(lines.join("\n")) fails Mistake { line, .. } and line == at + 1
}

test "a connection that's joined to the title exits with 2" with scenarios {
  with_tool(() => {
    (title, joined) = each(
      ("Pit connect a:2 b:2", "connect a:2 b:2"),
      ("Pitconnect a:2..3 b:2..3 slack 1m", "connect a:2..3 b:2..3"),
    )

    advice = "Give it a line of its own, or else reword the title"
    expect run_on("{two_panels}connect a:1 b:1\ntitle {title}\n")
      == refusal(2, "site:10: '{joined}' in the title looks like a connection. {advice}")
  })
}
