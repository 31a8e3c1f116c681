// Reads a saved SVG back into shapes, and finds things in it as a technician would: by what's
// written on them. It calls none of the drawing code.

pub data Area { left: Int, top: Int, right: Int, bottom: Int }

pub fn Area.x(self) -> Int { (@left + @right) / 2 }
pub fn Area.y(self) -> Int { (@top + @bottom) / 2 }
pub fn Area.has(self, x: Int, y: Int) -> Bool { @left <= x <= @right and @top <= y <= @bottom }

pub fn Area.holds(self, other: Area) -> Bool {
  @has(other.left, other.top) and @has(other.right, other.bottom)
}

pub fn Area.overlaps(self, other: Area) -> Bool {
  @left < other.right and other.left < @right and @top < other.bottom and other.top < @bottom
}

// A shape with a higher `layer` is painted over one with a lower.
pub data Block { class: Text, area: Area, layer: Int }
pub data Writing { content: Text, area: Area, layer: Int }
pub data Stroke { points: List<(Int, Int)>, tip: Text }

pub data Picture {
  page: Area = Area { left: 0, top: 0, right: 0, bottom: 0 },
  blocks: List<Block> = [],
  writings: List<Writing> = [],
  strokes: List<Stroke> = [],
}

pub fn read(source: Str) -> Picture {
  var found = Picture {}, is_turned = false, tip = "", layer = 0
  for element in source.replace("\"", "'").split('<') {
    (tag, some(content)) = element.cut('>') else continue
    layer += 1
    expect tag == "g transform='rotate(-90)'" or not tag.contains("transform")
    match tag.cut(' ').0 {
      "svg" => found.page = area_of(numbers(tag, "viewBox"))
      "g" | "/g" => is_turned = tag.contains("transform")
      "title" => tip = content
      "rect" => {
        area = area_of(["x", "y", "width", "height"].flat_map(name => numbers(tag, name)))
        found.blocks.push(Block { class: attribute(tag, "class"), area, layer })
      }
      "text" => found.writings.push(Writing { content, area: ink(tag, content, is_turned), layer })
      "polyline" => {
        points = numbers(tag, "points").chunks(2).map(pair => (pair[0], pair[1]))
        found.strokes.push(Stroke { points, tip })
      }
      else => {}
    }
  }

  found
}

fn attribute(tag: Str, name: Str) -> Text {
  (_, some(rest)) = tag.cut_text(" {name}='") else panic("an attribute is missing")
  rest.cut('\'').0
}

fn numbers(tag: Str, name: Str) -> List<Int> {
  attribute(tag, name).replace(",", " ").words().map(word => word.to_int() else panic("no number"))
}

fn area_of(box: [Int]) -> Area {
  Area { left: box[0], top: box[1], right: box[0] + box[2], bottom: box[1] + box[3] }
}

// What a text covers. A capital or a digit is 0.6 of the font's size wide, and 0.7 high.
fn ink(tag: Str, content: Str, is_turned: Bool) -> Area {
  size = numbers(tag, "font-size")[0]
  width = content.char_count() * size * 6 / 10
  class = attribute(tag, "class")
  shift = if class.contains("middle") {
    width / 2
  } else if class.contains("end") {
    width
  } else {
    0
  }

  height = size * 7 / 10
  flat = area_of([numbers(tag, "x")[0] - shift, numbers(tag, "y")[0] - height, width, height])
  if not is_turned { return flat }
  Area { left: flat.top, top: -flat.right, right: flat.bottom, bottom: -flat.left }
}

pub fn only<T: Copy>(items: [T]) -> T {
  expect items.size == 1
  items[0]
}

pub fn Picture.areas(self, class: Str) -> List<Area> {
  @blocks.filter_map(block => if block.class == class { block.area } else { none })
}

pub fn Picture.find(self, content: Str) -> List<Writing> {
  @writings.filter(writing => writing.content == content)
}

// A rack's name is below its frame.
pub fn Picture.rack(self, name: Str) -> Area {
  caption = only(@find("Rack {name}")).area
  only(@areas("frame").filter(frame => frame.left < caption.x() < frame.right))
}

pub fn Picture.device(self, name: Str) -> Area {
  caption = only(@find(name)).area
  only(@areas("device").filter(body => body.holds(caption)))
}

// A port's name is just above its socket.
pub fn Picture.port(self, body: Area, name: Str) -> Area {
  caption = only(@find(name).filter(writing => body.holds(writing.area))).area
  only(@areas("port").filter(socket => socket.has(caption.x(), caption.bottom + 5)))
}

// The numbers on the left rail beside a device, from the bottom up.
pub fn Picture.slots(self, frame: Area, body: Area) -> List<Text> {
  rail = Area { ..body, left: frame.left, right: body.left }
  beside = @writings.filter(writing => rail.holds(writing.area))
  beside.sorted_by(writing => -writing.area.top).map(writing => writing.content)
}

pub fn Picture.outside_place(self, name: Str) -> Area {
  caption = only(@find(name)).area
  only(@areas("outside").filter(box => box.holds(caption)))
}

// An outside port's name is just below its socket.
pub fn Picture.outside_port(self, box: Area, name: Str) -> Area {
  caption = only(@find(name).filter(writing => box.holds(writing.area))).area
  only(@areas("port").filter(socket => socket.has(caption.x(), caption.top - 8)))
}
