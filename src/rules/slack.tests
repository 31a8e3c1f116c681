// Every slack line has a connection below it.
import server/scenarios
import ../main { refusal, run_on, with_tool }
import ../site_file { read, start }
import ../words { Mistake }

type Line = slack | connection | connection_with_slack | comment | device
type Lines = List<Line> where it.size <= 12

test "a file is read just when each slack line has a connection below it" (lines: Lines) {
  var text = "{start}stock x data 1m\nfront x a0..11 b0..11\n"
  for i, line in lines {
    text.add(match line {
      :slack => "slack {i}m\n"
      :connection => "connect ups:a{i} ups:b{i}\n"
      :connection_with_slack => "connect ups:a{i} ups:b{i} slack 1mm\n"
      :comment => "# connect ups:a{i} ups:b{i}\n"
      :device => "device d{i} 1U 1kg\n"
    })
  }

  // The other mistake that these lines can make is a connection with no slack at all.
  mistake = List.filled_by(lines.size, i => i).first_where(i => match lines[i] {
    :slack =>
      lines[i + 1..].first_where(below => below is not :comment | :device) is none | some(:slack)
    :connection => not lines[..i].has(:slack)
    else => false
  })

  if mistake is some(i) {
    expect read(text) fails Mistake { line, .. } and line == i + 5
  } else {
    expect read(text).connections.size
      == lines.count(line => line is :connection | :connection_with_slack)
  }
}

test "a slack line with no connection below it is refused" with scenarios {
  with_tool(() => {
    equipment = """
      rack A 4U 100kg
      stock iec power 0.5m 1m 2m 3m
      device ups 2U 30kg depth 1m
        rear iec out
      device server 2U 20kg depth 1m
        rear iec psu

      """
    connected = "slack 100mm\nconnect ups:out server:psu\n"
    rule = "slack applies to the connections below it, and there are none before"
    expect run_on("{equipment}{connected}slack 1m\n")
      == refusal(2, "site:9: {rule} the end of the file")
    expect run_on("{equipment}slack 1m\n# the servers\n{connected}")
      == refusal(2, "site:7: {rule} the next slack line")
    expect run_on("{equipment}slack 1m") == refusal(2, "site:7: {rule} the end of the file")
  })
}
