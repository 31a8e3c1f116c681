// Where the outside places go in the drawing of one face, in pixels.
//
// Each is a box beyond its end of the row, level with the top of the racks. It has a row of ports,
// which are just those whose cables are in this view.
import ./cabling { Run }
import ./port_art
import ./sheet { Sheet, is_drawn_left }
import ./site { OutsidePort, Site }
import ./svg { Rect }

const box_height = 80
const box_spacing = 28
const box_margin = 8
const port_height = 28

pub const name_size = 14
pub const port_name_size = 9

pub data Outskirts {
  boxes: Map<Size, Rect> = Map(),         // For each place that's shown.
  ports: Map<OutsidePort, Rect> = Map(),  // The space that each port has to itself.
}

pub fn Outskirts.new(site: Site, view: Sheet, runs: [Run]) -> Outskirts {
  widths = port_widths(site, runs)
  var found = Outskirts {}, row_left = 0, row_right = view.width
  for index, shown in widths.keys().sorted_by(at => (at.place, at.port)).group_by(at => at.place) {
    place = site.outside_places[index]
    each_width = shown.map(at => widths.get(at) else panic("each port has a width"))
    width = max(each_width.sum(), svg.text_width(place.name, name_size)) + 2 * box_margin
    left = if is_drawn_left(place.side, view.face) {
      row_left - box_spacing - width
    } else {
      row_right + box_spacing
    }

    found.boxes[index] = Rect { left, top: 0, right: left + width, bottom: box_height }
    row_left = min(row_left, left)
    row_right = max(row_right, left + width)

    var x = left + (width - each_width.sum()) / 2
    for i, at in shown {
      right = x + each_width[i]
      found.ports[at] = Rect { left: x, top: box_margin, right, bottom: box_margin + port_height }
      x = right
    }
  }

  found
}

// There's room out here, so each port is wide enough for its own name and for its far end's.
fn port_widths(site: Site, runs: [Run]) -> Map<OutsidePort, Int> {
  var widths = Map<OutsidePort, Int>()
  for run in runs {
    (at, far_end) = match (run.connection.from, run.connection.to) {
      (:outside(at), other) | (other, :outside(at)) => (at, other)
      else => continue
    }

    name = svg.text_width(site.outside_places[at.place].ports[at.port], port_name_size)
    widths[at] = max(name + 2 * box_margin, port_art.width_for_far_end(site.end_name(far_end)))
  }

  widths
}

pub fn Outskirts.port(self, at: OutsidePort) -> Rect {
  @ports.get(at) else panic("each outside end in the view has a port")
}
