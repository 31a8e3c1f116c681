// The line that each cable follows in the drawing of one face.
import ./cabling { Run }
import ./lanes { Stretch }
import ./outskirts { Outskirts }
import ./plan { Plan }
import ./route { Channel }
import ./sheet { Levels, Sheet, is_drawn_left }
import ./site { DevicePort, End, Face, Kind, OutsidePort, Site }
import ./svg { Point, Rect }

const lane_width = 6
const lane_margin = 8
const min_lanes = 4
const tray_spacing = 22
const max_lead_spacing = 6

// The part of a cable from its port to its channel. If the port is on the other face, the lead is
// hidden, and only starts at the device's edge. An outside port's lead goes up to its box's edge.
pub data Lead { end: End, is_hidden: Bool, points: List<Point> }

// The trunk joins the last point of one lead to that of the other.
pub data Wire { run: Run, leads: [Lead; 2], trunk: List<Point> }

pub data Wiring { view: Sheet, outside: Outskirts, wires: List<Wire>, trays: Map<Kind, Rect> }

// A cable is shown if either of its ends is on this face.
pub fn lay_out(plan: Plan, face: Face) -> Wiring {
  runs = plan.runs.filter(run => ends_of(run).any(((end, _)) => plan.site.port(end).face == face))
  tracks = Tracks(plan, face, runs)
  view = Sheet.new(plan, face, channel => tracks.channel_width(channel))
  outside = Outskirts(plan.site, view, runs)
  var wires = runs.map(run => straight_wire(plan, view, outside, tracks, run))
  trays = add_trays(plan.site, edit wires, view.width)
  Wiring { view, outside, wires, trays }
}

// The space that a port in this view has to itself.
pub fn Wiring.place(self, plan: Plan, end: End) -> Rect {
  match end {
    :device(at) => @view.place(plan, at)
    :outside(at) => @outside.port(at)
  }
}

// Both ends of a run, each with its channel. An end that's outside has none.
fn both_ends(run: Run) -> [(End, Channel?); 2] {
  [(run.connection.from, run.route.from), (run.connection.to, run.route.to)]
}

// The ends that are on devices, with their channels.
fn ends_of(run: Run) -> List<(DevicePort, Channel)> {
  both_ends(run).filter_map(((end, channel)) => (try end.device_port(), try channel))
}

// The height at which each end's lead meets its channel, and the lane that it takes there. These
// come before the sheet, since a channel is as wide as its lanes need.
type Tracks {
  heights: Map<DevicePort, Int>,
  lane_of: Map<DevicePort, Size>,
  lane_counts: Map<Channel, Size>,
}

fn Tracks.new(plan: Plan, face: Face, runs: [Run]) -> Tracks {
  heights = lead_heights(plan, face, runs)
  (lane_of, lane_counts) = channel_lanes(runs, heights)
  Tracks { heights, lane_of, lane_counts }
}

fn Tracks.channel_width(self, channel: Channel) -> Int {
  lanes_width(@lane_counts.get(channel) else 0)
}

fn height_of(heights: Map<DevicePort, Int>, end: DevicePort) -> Int {
  heights.get(end) else panic("each end has a height")
}

fn lanes_width(count: Int) -> Int { (max(count, min_lanes) - 1) * lane_width + 2 * lane_margin }

// Where the lead meets the trunk.
pub fn Lead.corner(self) -> Point { @points[@points.size - 1] }

// Visible leads pass below a device's ports, and hidden ones end beside them. Ports nearer to the
// channel get the higher lines, so that leads don't cross.
fn lead_heights(plan: Plan, face: Face, runs: [Run]) -> Map<DevicePort, Int> {
  var groups = Map<(Size, Face), List<(Int, DevicePort)>>()
  for run in runs {
    for (end, channel) in ends_of(run) {
      port = plan.site.port(end)
      rank = if is_drawn_left(channel.side, port.face) { port.place } else { -port.place }
      groups.get_or_insert((end.device, port.face), []).push((rank, end))
    }
  }

  levels = Levels(plan, face)
  var heights = Map<DevicePort, Int>()
  for (device, port_face), ends in groups {
    (top, bottom) = levels.of_device(plan, device)
    ports_bottom = levels.ports_bottom(device)
    (first, last) = if port_face == face {
      (top + ports_bottom + 5, bottom - 3)
    } else {
      (top + 20, top + ports_bottom)
    }

    gaps = max(ends.size - 1, 1)
    spread = min(last - first, gaps * max_lead_spacing)
    for i, (_, end) in ends.sorted_by(((rank, _)) => rank) {
      heights[end] = first + spread * i / gaps
    }
  }

  heights
}

// Returns each end's lane in its channel, and how many lanes each channel has.
fn channel_lanes(
  runs: [Run],
  heights: Map<DevicePort, Int>,
) -> (Map<DevicePort, Size>, Map<Channel, Size>) {
  var users = Map<Channel, List<(List<DevicePort>, Stretch)>>()
  for run in runs {
    if run.route.tray is none and ends_of(run) is [(from, channel), (to, _)] {
      stretch = Stretch.between(height_of(heights, from), height_of(heights, to))
      users.get_or_insert(channel, []).push(([from, to], stretch))
      continue
    }

    for (end, channel) in ends_of(run) {
      users.get_or_insert(channel, []).push(([end], Stretch.between(0, height_of(heights, end))))
    }
  }

  var lane_of = Map<DevicePort, Size>(), counts = Map<Channel, Size>()
  for channel, cables in users {
    assigned = lanes.assign(cables.map(((_, stretch)) => stretch))
    counts[channel] = Set.of(assigned).size
    for i, (ends, _) in cables {
      for end in ends { lane_of[end] = assigned[i] }
    }
  }

  (lane_of, counts)
}

// Its trunk goes straight from one lead to the other, until `add_trays` lifts it.
fn straight_wire(plan: Plan, view: Sheet, outside: Outskirts, tracks: Tracks, run: Run) -> Wire {
  leads = both_ends(run).map(((end, channel)) => match end {
    :device(at) =>
      device_lead(plan, view, tracks, at, channel else panic("a device's end has a channel"))
    :outside(at) => outside_lead(outside, at)
  })

  Wire { run, leads: [leads[0], leads[1]], trunk: [leads[0].corner(), leads[1].corner()] }
}

fn outside_lead(outside: Outskirts, end: OutsidePort) -> Lead {
  port = outside.port(end).center()
  Lead { end: :outside(end), is_hidden: false, points: [port, Point { x: port.x, y: 0 }] }
}

// Lane 0 is the nearest to the devices.
fn device_lead(plan: Plan, view: Sheet, tracks: Tracks, end: DevicePort, channel: Channel) -> Lead {
  lane = tracks.lane_of.get(end) else panic("each end has a lane")
  y = height_of(tracks.heights, end)
  area = view.channel(channel)
  is_left = is_drawn_left(channel.side, view.face)
  inset = lane_margin + lane * lane_width
  corner = Point { x: if is_left { area.right - inset } else { area.left + inset }, y }
  if plan.site.port(end).face != view.face {
    body = view.device(plan, end.device)
    edge = Point { x: if is_left { body.left } else { body.right }, y }
    return Lead { end: :device(end), is_hidden: true, points: [edge, corner] }
  }

  port = view.place(plan, end).center()
  Lead { end: :device(end), is_hidden: false, points: [port, Point { x: port.x, y }, corner] }
}

// Stacks the trays that are in use above the racks, the lower first, and returns their areas.
fn add_trays(site: Site, edit wires: [Wire], width: Int) -> Map<Kind, Rect> {
  var trays = Map<Kind, Rect>(), bottom = -tray_spacing
  for kind in Kind.all.sorted_by(kind => site.tray_height(kind)) {
    if not wires.any(wire => wire.run.route.tray == kind) { continue }
    tray = lift_into_tray(edit wires, kind, width, bottom)
    trays[kind] = tray
    bottom = tray.top - tray_spacing
  }

  trays
}

// Sends the trunks of one kind that leave a rack by way of their tray, and returns its area.
fn lift_into_tray(edit wires: [Wire], kind: Kind, width: Int, bottom: Int) -> Rect {
  lifted = List.filled_by(wires.size, i => i).filter(i => wires[i].run.route.tray == kind)
  assigned =
    lanes.assign(lifted.map(i => Stretch.between(wires[i].trunk[0].x, wires[i].trunk[1].x)))
  for position, i in lifted {
    y = bottom - lane_margin - assigned[position] * lane_width
    (start, end) = (wires[i].trunk[0], wires[i].trunk[1])
    wires[i].trunk = [start, Point { x: start.x, y }, Point { x: end.x, y }, end]
  }

  Rect { left: 0, top: bottom - lanes_width(Set.of(assigned).size), right: width, bottom }
}
