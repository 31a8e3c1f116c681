// Where the racks, slots and ports go in the drawing of one face, in pixels.
//
// The drawing isn't to scale. Slots that are empty in every rack are squeezed, ports are as tall as
// their labels need, and channels are as wide as their cables need. The top of the highest slot is
// at y = 0.
import ./plan { Plan }
import ./port_art
import ./route { Channel }
import ./site { DevicePort, Face, Side, Site }
import ./svg { Rect }

const used_slot_height = 84
const empty_slot_height = 16
const min_panel_width = 640
const min_place_width = 16
const min_port_height = 28
const panel_margin = 8
const rack_spacing = 28

// How far below the top of a device its row of ports begins.
const ports_top = 30

pub const rail_width = 20

fn panel_width(site: Site, face: Face) -> Int {
  busiest = site.devices.max_by(device => device.places(face)) else panic("a site has a device")
  max(min_panel_width, busiest.places(face) * min_place_width + 2 * panel_margin)
}

// Each device's row of ports is tall enough for the longest label that the technician gave and that
// may stand upright. Its places can differ in width by a pixel, so this goes by the narrowest.
fn port_heights(site: Site, face: Face) -> List<Int> {
  span = panel_width(site, face) - 2 * panel_margin
  var heights = List.filled(site.devices.size, min_port_height)
  for connection in site.connections {
    label = connection.label else continue
    for end in connection.device_ports() {
      if site.port(end).face != face { continue }
      narrowest = span / site.devices[end.device].places(face)
      if port_art.tag_style(label, narrowest) == :upright {
        heights[end.device] = max(heights[end.device], port_art.tag_length(label))
      }
    }
  }

  heights
}

// The height of each slot, which is the same all along the row.
pub type Levels {
  edges: List<Int>,         // edges[n] is the top of slot n, and edges[0] is the floor.
  port_heights: List<Int>,  // For each device.
}

pub fn Levels.new(plan: Plan, face: Face) -> Levels {
  tallest = plan.site.racks.max_by(rack => rack.slots) else panic("a site has a rack")
  var heights = List.filled(tallest.slots, empty_slot_height)
  for i, spot in plan.spots {
    heights[spot.slot - 1..spot.slot - 1 + plan.site.devices[i].height].fill(used_slot_height)
  }

  // A device's ports are in its top slot, which grows with them.
  ports = port_heights(plan.site, face)
  for i, spot in plan.spots {
    edit height = heights[spot.slot + plan.site.devices[i].height - 2]
    height = max(height, used_slot_height + ports[i] - min_port_height)
  }

  edges = List.filled_by(heights.size + 1, slot => heights[slot..].sum())
  Levels { edges, port_heights: ports }
}

pub fn Levels.top_of(self, slot: Size) -> Int { @edges[slot] }
pub fn Levels.floor(self) -> Int { @edges[0] }

// Returns the top and the bottom of a device.
pub fn Levels.of_device(self, plan: Plan, device: Size) -> (Int, Int) {
  below = plan.spots[device].slot - 1
  (@edges[below + plan.site.devices[device].height], @edges[below])
}

// How far below the top of a device its row of ports ends.
pub fn Levels.ports_bottom(self, device: Size) -> Int { ports_top + @port_heights[device] }

// Sides are named from the front, so they're swapped in the drawing of the rear.
pub fn is_drawn_left(side: Side, face: Face) -> Bool { (side == :left) == (face == :front) }

// One rack, from left to right as it's drawn.
pub data Column { left_channel: Rect, panel: Rect, right_channel: Rect }

pub type Sheet {
  pub readonly face: Face,
  pub readonly levels: Levels,
  pub readonly columns: List<Column>,  // For each rack.
  pub readonly width: Int,
}

pub fn Sheet.new(plan: Plan, face: Face, channel_width: fn(Channel) -> Int) -> Sheet {
  levels = Levels(plan, face)
  width = panel_width(plan.site, face)
  (left, right) = if face == :front { (Side.left, Side.right) } else { (Side.right, Side.left) }
  count = plan.site.racks.size
  var columns = List<Column>(), x = 0
  for position in 0..count {
    rack = if face == :front { position } else { count - 1 - position }
    upright = Rect {
      left: x,
      top: levels.top_of(plan.site.racks[rack].slots),
      right: x,
      bottom: levels.floor(),
    }

    left_channel = beside(upright, 0, channel_width(Channel { rack, side: left }))
    panel = beside(left_channel, rail_width, width)
    right_channel = beside(panel, rail_width, channel_width(Channel { rack, side: right }))
    columns.push(Column { left_channel, panel, right_channel })
    x = right_channel.right + rack_spacing
  }

  if face == :rear { columns.reverse() }
  Sheet { face, levels, columns, width: x - rack_spacing }
}

fn beside(area: Rect, gap: Int, width: Int) -> Rect {
  Rect { ..area, left: area.right + gap, right: area.right + gap + width }
}

pub fn Sheet.channel(self, channel: Channel) -> Rect {
  column = @columns[channel.rack]
  if is_drawn_left(channel.side, @face) { column.left_channel } else { column.right_channel }
}

pub fn Sheet.device(self, plan: Plan, device: Size) -> Rect {
  (top, bottom) = @levels.of_device(plan, device)
  Rect { ..@columns[plan.spots[device].rack].panel, top, bottom }
}

// The space that a port on this face has to itself.
pub fn Sheet.place(self, plan: Plan, end: DevicePort) -> Rect {
  body = @device(plan, end.device)
  places = plan.site.devices[end.device].places(@face)
  place = plan.site.port(end).place
  span = body.width() - 2 * panel_margin
  Rect {
    left: body.left + panel_margin + span * place / places,
    top: body.top + ports_top,
    right: body.left + panel_margin + span * (place + 1) / places,
    bottom: body.top + @levels.ports_bottom(end.device),
  }
}
