import ./picture { Area, Picture, only }
import ./samples
import ./site_file
import ./site { Connection, End, Site, Spot }

fn sample() -> Plan {
  site = site_file.read("""
    title R&D <north>
    rack A 6U 50kg
    rack B 4U 50kg
    stock cat6 data 9m
    device ups 2U 30kg
    device switch 1U 4kg
      front cat6 uplink _
      rear cat6 console
    """)
  plan.for_layout(site, [Spot { rack: 0, slot: 1 }, Spot { rack: 1, slot: 4 }])
}

test "each view names every device, and only the ports on its face" {
  front = draw(sample(), :front)
  rear = draw(sample(), :rear)
  expect [front, rear].all(view => view.contains(">ups<") and view.contains(">switch<"))
  expect front.contains(">uplink<") and not front.contains(">console<")
  expect rear.contains(">console<") and not rear.contains(">uplink<")
}

expect draw(sample(), :front).contains("FRONT VIEW: R&amp;D &lt;north&gt;")

test "the rear is the front's mirror image" {
  front = Sheet.new(sample(), :front, channel => 40 + 10 * channel.rack)
  rear = Sheet.new(sample(), :rear, channel => 40 + 10 * channel.rack)
  channel = Channel { rack: each(0, 1), side: each(site.Side.all) }
  expect rear.channel(channel).left == front.width - front.channel(channel).right
  expect front.device(sample(), 0).right < front.device(sample(), 1).left
  expect front.device(sample(), 0).bottom == front.levels.floor()
}

// An outside end is shown along with its cable's other end.
fn face_of(site: Site, cable: Connection, end: End) -> Face {
  at = end.device_port() else cable.device_ports()[0]
  site.devices[at.device].ports[at.port].face
}

test "each end of each cable is labeled once, in the view of its face" (seed: u32, face: Face) {
  random_plan = samples.planned(seed)
  source = draw(random_plan, face)
  for run in random_plan.runs {
    ends = [run.connection.from, run.connection.to]
    expect source.count(">{run.label}</text>")
      == ends.count(end => face_of(random_plan.site, run.connection, end) == face)
  }
}

test "a label says where its cable goes if there's room, and stands upright if it's crowded" {
  site = site_file.read("""
    rack A 4U 50kg
    stock cat6 data 9m
    device switch 1U 4kg
      front cat6 1..96
    device server 1U 9kg depth full
      rear cat6 eth
    connect switch:7 server:eth slack 0m
    """)
  crowded = plan.for_layout(site, [Spot { rack: 0, slot: 2 }, Spot { rack: 0, slot: 1 }])
  expect draw(crowded, :rear).contains(">switch:7</text>")
  expect not draw(crowded, :rear).contains("rotate")
  expect draw(crowded, :front).count("rotate") == 1
  expect draw(crowded, :front).contains("<title>D1: switch:7 to server:eth, cat6 9m</title>")
}

test "a label with too little room shortens its far end's device before its port" {
  (device, port, shown) = each(
    ("storage", "psu1", "storage:psu1"),
    ("dispatch", "psu1", "dispat…:psu1"),
    ("historian", "psu2", "histor…:psu2"),
    ("历史数据库", "psu2", "历史数…:psu2"),
    ("historian", "psu-left-2", "…:psu-left-2"),
    ("historian", "psu-right-2", "psu-right-2"),
    ("historian", "power-supply-2", "…er-supply-2"),
  )

  site = site_file.read("""
    rack A 2U 50kg
    stock iec power 9m
    device pdu 1U 4kg
      front iec in 1..8
    device {device} 1U 9kg depth full
      rear iec {port}
    connect pdu:5 {device}:{port} slack 0m
    """)
  tight = plan.for_layout(site, [Spot { rack: 0, slot: 2 }, Spot { rack: 0, slot: 1 }])
  expect draw(tight, :front).contains(">{shown}</text>")
}

// The tests from here on look only at the SVG, and at the site as it was written.

test "each device is drawn in its rack and slots, with its ports in their places" (
  seed: u32,
  face: Face,
) {
  written = samples.generate(seed).site
  random_plan = samples.planned(seed)
  view = picture.read(draw(random_plan, face))
  frames = written.racks.map(rack => view.rack(rack.name))
  expect frames.map(frame => if face == :front { frame.left } else { -frame.left }).is_sorted()
  expect view.areas("device").size == written.devices.size
  for index, device in written.devices {
    spot = random_plan.spots[index]
    body = view.device(device.name)
    expect frames[spot.rack].holds(body)
    expect view.slots(frames[spot.rack], body)
      == List.filled_by(device.height, i => "{spot.slot + i}")

    ports = device.ports.filter(port => port.face == face)
    expect view.areas("port").count(socket => body.holds(socket)) == ports.size
    places = if face == :front { device.front_places } else { device.rear_places }
    for port in ports {
      // The places share the device's width, less 8 pixels on each side.
      x = view.port(body, port.name).x() - body.left - 8
      expect x * places / (body.right - body.left - 16) == port.place
    }
  }
}

// The names of the device or place, and of the port.
fn names_of(written: Site, end: End) -> (Text, Text) {
  match end {
    :device(at) => (written.devices[at.device].name, written.devices[at.device].ports[at.port].name)
    :outside(at) =>
      (written.outside_places[at.place].name, written.outside_places[at.place].ports[at.port])
  }
}

// Returns none if the port is in the other view.
fn socket_of(view: Picture, written: Site, cable: Connection, end: End, face: Face) -> Area? {
  if face_of(written, cable, end) != face { return none }
  (owner, port) = names_of(written, end)
  match end {
    :device(_) => view.port(view.device(owner), port)
    :outside(_) => view.outside_port(view.outside_place(owner), port)
  }
}

// The label is pale, so it has to be wholly on its tag. That covers this socket and no other, and
// no block is painted over it. If the tag says any more, that is where the cable goes.
fn expect_label(view: Picture, socket: Area, label: Str, far_end: Str) {
  tag = only(view.blocks.filter(block => block.class == "tag" and block.area.overlaps(socket)))
  expect view.page.holds(tag.area) and tag.area.holds(socket)
  expect view.areas("port").count(other => other.overlaps(tag.area)) == 1
  expect not view.blocks.any(block => block.layer > tag.layer and block.area.overlaps(tag.area))
  on_tag = view.writings.filter(writing => writing.area.overlaps(tag.area))
  expect on_tag.all(writing => writing.content == label or writing.content == far_end)
  expect view.find(label)
      .count(writing => tag.area.holds(writing.area) and writing.layer > tag.layer)
    == 1
}

test "each label sits on its own port, and no other port has one" (seed: u32, face: Face) {
  written = samples.generate(seed).site
  source = draw(samples.planned(seed), face)
  view = picture.read(source)
  var labeled = 0
  for i, label in samples.labels_of(written) {
    cable = written.connections[i]
    ends = [cable.from, cable.to]
    for j, end in ends {
      socket = socket_of(view, written, cable, end, face) else continue
      (owner, port) = names_of(written, ends[1 - j])
      expect_label(view, socket, label, "{owner}:{port}")
      labeled += 1
    }

    shown = ends.count(end => face_of(written, cable, end) == face)
    if cable.label is some(own) { expect_full_size(source, own, shown) }
  }

  expect view.areas("tag").size == labeled
}

test "each cable is drawn from its port to its other end, by channels of its kind" (
  seed: u32,
  face: Face,
) {
  written = samples.generate(seed).site
  view = picture.read(draw(samples.planned(seed), face))
  for i, label in samples.labels_of(written) {
    cable = written.connections[i]
    kind = written.cable_types[cable.cable_type].kind
    ends = [cable.from, cable.to]
    sockets = ends.map(end => socket_of(view, written, cable, end, face))
    strokes = view.strokes.filter(stroke => stroke.tip.starts_with("{label}:"))
    expect strokes.size == if sockets.all(socket => socket is none) { 0 } else { 3 }
    if strokes.is_empty() { continue }

    trunk = strokes[0].points
    var indoors = copy trunk
    for j, (x, y) in [trunk[0], trunk[trunk.size - 1]] {
      lead = strokes[1 + j].points
      owner = names_of(written, ends[j]).0
      body = if ends[j] is :device(_) { view.device(owner) } else { view.outside_place(owner) }
      expect (sockets[j] else body).has(lead[0].0, lead[0].1) and lead.last() == (x, y)

      // It goes straight on from the tray, past one end of the row, and down to the place.
      if ends[j] is :outside(far) {
        (turn_x, turn_y) = trunk[1 + j]
        tray = only(view.areas(kind.name).filter(area => area.has(trunk[2 - j].0, turn_y)))
        is_left = (written.outside_places[far.place].side == :left) == (face == :front)
        expect if is_left { body.right < tray.left } else { tray.right < body.left }
        expect trunk.size == 4 and trunk[2 - j].1 == turn_y and turn_x == x and body.has(x, y)
        expect view.page.holds(body)
          and view.blocks.count(block => {
            block.class is "outside" | "frame" | "power" | "data" and block.area.overlaps(body)
          }) == 1

        indoors.remove_range(2 * j, 2 * j + 2)
        continue
      }

      rack = only(written.racks.filter(each_rack => view.rack(each_rack.name).holds(body)))
      frame = view.rack(rack.name)
      channel = only(view.areas(kind.name).filter(area => area.has(x, y)))
      expect view.find(kind.name).any(caption => caption.area.has(channel.x(), channel.bottom + 10))
      is_left = ((kind == :power) == (rack.power_side == :left)) == (face == :front)
      expect if is_left { channel.right == frame.left } else { channel.left == frame.right }
    }

    for (x, y) in indoors { expect view.areas(kind.name).any(area => area.has(x, y)) }
  }
}

test "an outside place is beyond its end of the row, in the views of its devices' ports" {
  written = site_file.read("""
    rack A 1U 50kg
    stock cat6 data 20m
    outside telephone-exchange-hut left 2m cat6 line1..3
    outside office right 2m cat6 a-very-long-name-for-a-port
    device a-long-name-for-a-router 1U 4kg depth full
      front cat6 wan1
      rear cat6 wan2 lan
    slack 0m
    connect telephone-exchange-hut:line1..2 a-long-name-for-a-router:wan1..2
    connect a-long-name-for-a-router:lan office:a-very-long-name-for-a-port
    """)
  finished = plan.for_layout(written, [Spot { rack: 0, slot: 1 }])
  (front, rear) = (picture.read(draw(finished, :front)), picture.read(draw(finished, :rear)))

  hut = front.outside_place("telephone-exchange-hut")
  expect front.areas("outside") == [hut] and hut.right < front.rack("A").left
  expect_label(front, front.outside_port(hut, "line1"), "D1", "a-long-name-for-a-router:wan1")
  expect front.find("line2").is_empty() and rear.find("line1").is_empty()

  (hut_behind, office) =
    (rear.outside_place("telephone-exchange-hut"), rear.outside_place("office"))
  expect office.right < rear.rack("A").left and rear.rack("A").right < hut_behind.left
  expect_label(rear, rear.outside_port(hut_behind, "line2"), "D2", "a-long-name-for-a-router:wan2")
  socket = rear.outside_port(office, "a-very-long-name-for-a-port")
  expect_label(rear, socket, "D3", "a-long-name-for-a-router:lan")
}

test "a label of any length fits on its port, however crowded that is" {
  set_time_limit(120s)
  count = each(1, 4, 9, 12, 24, 100, 1000, 10_000)
  written = site_file.read("""
    rack A 1U 9kg
    stock cat6 data 9m
    device panel 1U 1kg depth full
      front cat6 0..{count - 1}
      rear cat6 b0..{count - 1}
    connect panel:0..{count - 1} panel:b0..{count - 1} slack 0m
    """)
  view = picture.read(draw(plan.for_layout(written, [Spot { rack: 0, slot: 1 }]), :front))
  sockets = view.areas("port").sorted_by(socket => socket.left)
  expect_label(view, sockets[0], "D1", "panel:b0")
  expect_label(view, sockets[count - 1], "D{count}", "panel:b{count - 1}")
}

// The label is on this many ends, and as large as one that has plenty of room.
fn expect_full_size(source: Str, label: Str, ends: Int) {
  expect source.count(">{label}</text>") == ends
  expect source.count("font-size='11'>{label}</text>") == ends
}

test "a given label is whole and at full size at each end, however crowded its port is" {
  set_time_limit(120s)
  count = each(1, 9, 10, 11, 12, 16, 24, 48, 96)
  prefix = each("", "OF", "Wgjpq-")
  face = each(Face.all)
  written = site_file.read("""
    rack A 3U 9kg
    stock cat6 data 9m
    device panel 1U 1kg depth full
      {face} cat6 p1..{count}
    device switch 2U 1kg depth full
      {face} cat6 p1..{count}
    connect panel:p1..{count} switch:p1..{count} slack 0m label {prefix}01..{count}
    """)
  finished = plan.for_layout(written, [Spot { rack: 0, slot: 3 }, Spot { rack: 0, slot: 1 }])
  source = draw(finished, face)
  view = picture.read(source)
  for (near, far) in [("panel", "switch"), ("switch", "panel")] {
    body = view.device(near)
    sockets = view.areas("port").filter(socket => body.holds(socket))
    expect sockets.size == count
    for i, socket in sockets.sorted_by(socket => socket.left) {
      label = "{prefix}{(i + 1).zero_pad(2)}"
      expect_label(view, socket, label, "{far}:p{i + 1}")
      expect_full_size(source, label, 2)
    }

    // The leads pass below the tags, and stay on their own device.
    for stroke in view.strokes {
      [(x, y), (_, below), _] = stroke.points else continue
      if body.has(x, y) { expect sockets[0].bottom < below < body.bottom }
    }
  }
}

test "only a device whose labels stand upright gets taller ports, and only in that view" {
  written = site_file.read("""
    rack A 2U 9kg
    stock cat6 data 9m
    device panel 1U 1kg
      front cat6 p1..48
      rear cat6 trunk
    device router 1U 1kg
      front cat6 lan
    connect panel:p1 router:lan slack 0m label UPLINK-1
    """)
  finished = plan.for_layout(written, [Spot { rack: 0, slot: 2 }, Spot { rack: 0, slot: 1 }])
  (front, rear) = (picture.read(draw(finished, :front)), picture.read(draw(finished, :rear)))
  sockets = [
    front.port(front.device("panel"), "p1"),
    front.port(front.device("router"), "lan"),
    rear.port(rear.device("panel"), "trunk"),
  ]

  expect sockets.map(socket => socket.bottom - socket.top) == [60, 28, 28]
}

// Each group is a cable or an entry in the key. Returns the color of the one whose tip starts so.
fn color_of(source: Str, tip: Str) -> Text {
  (before, some(_)) = source.cut_text("'><title>{tip}") else panic("there's no such group")
  class = before.cut_last('\'').1 else panic("a group has a class")
  (_, some(rule)) = source.cut_text(".{class} \{ color: ") else panic("the class has no color")
  rule.cut(' ').0
}

// Connects one cable of each type that's used.
fn drawn_with(types: [(Text, Kind, Bool)]) -> Text {
  var text = "rack A 1U 9kg\ndevice panel 1U 1kg\n"
  for (name, kind, is_used) in types {
    text.add("stock {name} {kind} 9m\nfront {name} {name}-a {name}-b\n")
    if is_used { text.add("connect panel:{name}-a panel:{name}-b slack 0m\n") }
  }

  draw(plan.for_layout(site_file.read(text), [Spot { rack: 0, slot: 1 }]), :front)
}

test "copper and fiber have different colors, whatever else is in stock" {
  source = drawn_with([
    ("cat6", :data, true),
    ("cat5", :data, false),
    ("om4", :data, false),
    ("dac", :data, false),
    ("os2", :data, true),
  ])
  expect color_of(source, "cat6<") != color_of(source, "os2<")
}

test "up to six types of a kind each have their own color, as in the key" (
  is_used: [Bool; 12],
  is_power: [Bool; 12],
) {
  var types = List<(Text, Kind, Bool)>()
  for i in 0..is_used.size {
    kind = if is_power[i] { Kind.power } else { :data }
    has_six = types.count(((_, other, is_taken)) => is_taken and other == kind) == 6
    types.push(("t{i}", kind, is_used[i] and not has_six))
  }

  source = drawn_with(types)
  var colors = Set<Text>(), counts = Map<Kind, Int>()
  for (name, kind, is_taken) in types {
    if not is_taken { continue }
    counts.increment(kind)
    label = "{if kind == :power { "P" } else { "D" }}{counts.get(kind) else 0}"
    color = color_of(source, "{name}<")
    expect color_of(source, "{label}:") == color and not colors.has(color)
    colors.add(color)
  }
}
