import ./samples
import ./site { Spot }
import ./site_file

fn is_inside(point: Point, area: Rect) -> Bool {
  area.left <= point.x <= area.right and area.top <= point.y <= area.bottom
}

test "each wire goes from port to port by its own channels and tray" (seed: u32, face: Face) {
  sample = samples.planned(seed)
  wiring = lay_out(sample, face)
  for wire in wiring.wires {
    expect wire.leads.map(drawn => drawn.end) == [wire.run.connection.from, wire.run.connection.to]
    for (end, channel) in ends_of(wire.run) {
      drawn =
        wire.leads.first_where(found => found.end == :device(end)) else panic("it has no lead")
      expect drawn.is_hidden == (sample.site.port(end).face != face)
      expect is_inside(drawn.points[0], wiring.view.device(sample, end.device))
      expect drawn.is_hidden or is_inside(drawn.points[0], wiring.view.place(sample, end))
      expect is_inside(drawn.corner(), wiring.view.channel(channel))
    }

    if wire.run.route.tray is some(kind) {
      tray = wiring.trays.get(kind) else panic("the tray isn't drawn")
      for i, drawn in wire.leads {
        // An outside cable goes on past the end of the tray, at the same height.
        turn = wire.trunk[1 + i]
        expect tray.top <= turn.y <= tray.bottom
          and is_inside(turn, tray) == (drawn.end is :device(_))
      }
    }

    // It's unbroken, and only turns at right angles.
    points = wire.leads[0].points + wire.trunk + wire.leads[1].points.reversed()
    expect every i in 1..points.size {
      points[i - 1].x == points[i].x or points[i - 1].y == points[i].y
    }
  }
}

// There are this many rows of pixels for the leads below the ports of a 1U device.
const lead_rows = 19

// Whether both ends are on one face of a device that has so many cables that their leads merge.
fn is_within_a_bundle(plan: Plan, wire: Wire) -> Bool {
  [from, to] = wire.run.connection.device_ports() else return false
  neighbors = plan.site.connections.flat_map(cable => cable.device_ports()).filter(end => {
    end.device == from.device and plan.site.port(end).face == plan.site.port(from).face
  })

  neighbors.has(to) and neighbors.size > lead_rows
}

fn expect_distinct_corners(plan: Plan, face: Face) {
  var corners = List<Point>()
  for wire in lay_out(plan, face).wires {
    var own = copy wire.trunk
    if own[0] == own[1] and is_within_a_bundle(plan, wire) { own.dedup() }
    corners.append(own)
  }

  expect Set.of(corners).size == corners.size
}

test "two wires never have a corner in the same place" (seed: u32, face: Face) {
  expect_distinct_corners(samples.planned(seed), face)
}

test "wires whose leads merge into a bundle still have their own corners" {
  pairs = List.filled_by(24, i => "connect panel:{2 * i} panel:{2 * i + 1}\n")
  crowded = site_file.read("""
    rack A 1U 9kg
    stock cat6 data 9m
    device panel 1U 1kg
      front cat6 0..47
    slack 0m
    {pairs.join("")}
    """)
  expect_distinct_corners(plan.for_layout(crowded, [Spot { rack: 0, slot: 1 }]), :front)
}
