// Draws a port's socket, and the tag with a cable's label that covers it. Each goes in the middle
// of the port's place, so the code that lays out those places asks here how much room a tag needs.
import markup
import unicode
import ./svg { Point, Rect }

const socket_width = 26
const label_size = 11
const small_size = 9

// With less room than this, a tag doesn't say where its cable goes.
const roomy_place = 64

// On each side of a roomy tag: the space around its text, and the space to leave beyond it.
const roomy_padding = 6
const roomy_margin = 2

// A tag says as much as there's room for, but always has the whole of its label.
pub type TagStyle = with_far_end | label_only | upright

pub fn tag_style(label: Str, place_width: Int) -> TagStyle {
  if place_width >= roomy_place { return :with_far_end }
  if place_width >= tag_length(label) { :label_only } else { :upright }
}

// How long a tag has to be, to hold a label at full size.
pub fn tag_length(label: Str) -> Int { svg.text_width(label, label_size) + 6 }

// How wide a place has to be, for its tag to name the far end in full.
pub fn width_for_far_end(far_end: Str) -> Int {
  max(roomy_place, svg.text_width(far_end, small_size) + 2 * (roomy_padding + roomy_margin))
}

pub fn socket(place: Rect) -> Html { svg.rect("port", middle_of(place, socket_width)) }

pub fn tag(place: Rect, label: Str, far_end: Str) -> List<Html> {
  match tag_style(label, place.width()) {
    :with_far_end => tag_with_far_end(place, label, far_end)
    :label_only => label_only_tag(place, label)
    :upright => upright_tag(place, label)
  }
}

fn tag_with_far_end(place: Rect, label: Str, far_end: Str) -> List<Html> {
  Point { x, y } = place.center()
  text_width = max(svg.text_width(label, label_size), svg.text_width(far_end, small_size))
  area = middle_of(place, text_width + 2 * roomy_padding)
  destination = shorten_end(far_end, svg.columns_in(area.width() - 2, small_size))
  [
    svg.rect("tag", area),
    svg.text("pale bold middle", Point { x, y: y - 2 }, label_size, label),
    svg.text("pale middle", Point { x, y: y + 9 }, small_size, destination),
  ]
}

fn label_only_tag(place: Rect, label: Str) -> List<Html> {
  Point { x, y } = place.center()
  [
    svg.rect("tag", middle_of(place, max(tag_length(label), socket_width))),
    svg.text("pale bold middle", Point { x, y: y + 4 }, label_size, label),
  ]
}

// The label is white, so any part that's off its tag can't be read. Only a long number has to
// shrink, since the place is tall enough for a label that was given.
fn upright_tag(place: Rect, label: Str) -> List<Html> {
  Point { x, y } = place.center()
  size = [label_size, small_size, 7].first_where(
    size => svg.text_width(label, size) <= place.height()
  ) else 6
  [
    svg.rect("tag", middle_of(place, socket_width)),
    svg.upright_text("pale bold middle", Point { x: x + 4, y }, size, label),
  ]
}

// The middle of a port's place, up to some width.
fn middle_of(place: Rect, width: Int) -> Rect {
  half = min(width, place.width() - 2) / 2
  Rect { ..place, left: place.center().x - half, right: place.center().x + half }
}

// Shortens DEVICE:PORT. The device's name gives way first, and then the start of the port's, since
// its end has the number.
fn shorten_end(end_name: Str, columns: Int) -> Text {
  (device, some(port)) = end_name.cut(':') else panic("an end's name has a colon")
  room = columns - unicode.display_width(":{port}")
  if room < 1 { return unicode.truncate_start(port, columns) }
  "{unicode.truncate(device, room)}:{port}"
}
