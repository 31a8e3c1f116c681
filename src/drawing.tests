import ./samples
import ./site_file
import ./site { Spot }

fn sample() -> Plan {
  site = site_file.read("""
    title R&D <north>
    rack A 6U 50kg
    rack B 4U 50kg
    stock cat6 data 9m
    device ups 2U 30kg
    device switch 1U 4kg
      front cat6 uplink _
      rear cat6 console
    """)
  plan.for_layout(site, [Spot { rack: 0, slot: 1 }, Spot { rack: 1, slot: 4 }])
}

test "each view names every device, and only the ports on its face" {
  front = draw(sample(), :front)
  rear = draw(sample(), :rear)
  expect [front, rear].all(view => view.contains(">ups<") and view.contains(">switch<"))
  expect front.contains(">uplink<") and not front.contains(">console<")
  expect rear.contains(">console<") and not rear.contains(">uplink<")
}

expect draw(sample(), :front).contains("FRONT VIEW: R&amp;D &lt;north&gt;")

test "the rear is the front's mirror image" {
  front = Sheet.new(sample(), :front, channel => 40 + 10 * channel.rack)
  rear = Sheet.new(sample(), :rear, channel => 40 + 10 * channel.rack)
  channel = Channel { rack: each(0, 1), side: each(site.Side.all) }
  expect rear.channel(channel).left == front.width - front.channel(channel).right
  expect front.device(sample(), 0).right < front.device(sample(), 1).left
  expect front.device(sample(), 0).bottom == front.levels.floor()
}

test "each end of each cable is labeled once, in the view of its face" (seed: u32, face: Face) {
  random_plan = samples.planned(seed)
  picture = draw(random_plan, face)
  for run in random_plan.runs {
    ends = [run.connection.from, run.connection.to]
    expect picture.count(">{run.label}</text>")
      == ends.count(end => random_plan.site.port(end).face == face)
  }
}

test "a label says where its cable goes if there's room, and stands upright if it's crowded" {
  site = site_file.read("""
    rack A 4U 50kg
    stock cat6 data 9m
    device switch 1U 4kg
      front cat6 1..96
    device server 1U 9kg
      rear cat6 eth
    connect switch:7 server:eth slack 0m
    """)
  crowded = plan.for_layout(site, [Spot { rack: 0, slot: 2 }, Spot { rack: 0, slot: 1 }])
  expect draw(crowded, :rear).contains(">switch:7</text>")
  expect not draw(crowded, :rear).contains("rotate")
  expect draw(crowded, :front).count("rotate") == 1
  expect draw(crowded, :front).contains("<title>D1: switch:7 to server:eth, cat6 9m</title>")
}
