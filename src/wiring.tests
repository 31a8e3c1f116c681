import ./samples

fn is_inside(point: Point, area: Rect) -> Bool {
  area.left <= point.x <= area.right and area.top <= point.y <= area.bottom
}

test "each wire goes from port to port by its own channels and tray" (seed: u32, face: Face) {
  sample = samples.planned(seed)
  wiring = lay_out(sample, face)
  for wire in wiring.wires {
    for i, (end, channel) in ends_of(wire.run) {
      drawn = wire.leads[i]
      expect drawn.is_hidden == (sample.site.port(end).face != face)
      expect is_inside(drawn.points[0], wiring.view.device(sample, end.device))
      expect drawn.is_hidden or is_inside(drawn.points[0], wiring.view.place(sample, end))
      expect is_inside(drawn.corner(), wiring.view.channel(channel))
    }

    if wire.run.route.tray is some(kind) {
      tray = wiring.trays.get(kind) else panic("the tray isn't drawn")
      expect is_inside(wire.trunk[1], tray) and is_inside(wire.trunk[2], tray)
    }

    // It's unbroken, and only turns at right angles.
    points = wire.leads[0].points + wire.trunk + wire.leads[1].points.reversed()
    expect every i in 1..points.size {
      points[i - 1].x == points[i].x or points[i - 1].y == points[i].y
    }
  }
}

test "two wires never have a corner in the same place" (seed: u32, face: Face) {
  corners = lay_out(samples.planned(seed), face).wires.flat_map(wire => wire.trunk)
  expect Set.of(corners).size == corners.size
}
