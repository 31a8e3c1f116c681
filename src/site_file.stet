// Reads a site file, which README.md describes. A name has to be declared above its first use.
import ./site { Device, Pin, Rack, Site, Spot }
import ./units { millimeter }
import ./words { Mistake, Words }

const usual_depth = 1000 * millimeter

type Statement = title | rack | device

// The site so far, with what's needed to check the lines that follow.
type Reader {
  site: Site = Site { title: "", racks: [], devices: [] },
  racks: Map<Text, Size> = Map(),
  devices: Map<Text, Size> = Map(),
}

// Something that the whole file lacks, and so has no line to blame.
pub data Omission { message: Text }

pub fn read(text: Str) -> Site {
  var reader = Reader {}
  for index, line in text.trim_prefix("\u{feff}").lines() {
    var words = Words(index + 1, line)
    if words.is_done() { continue }
    reader.read_statement(edit words)
    words.finish()
  }

  if reader.site.racks.is_empty() { fail Omission { message: "there are no racks" } }
  if reader.site.devices.is_empty() { fail Omission { message: "there are no devices" } }
  take reader.site
}

fn Reader.read_statement(edit self, edit words: Words) {
  keywords = Statement.all.map(statement => statement.name).join(", ")
  match words.value("one of {keywords}", Statement.from_name) {
    :title => {
      if not @site.title.is_empty() { fail words.mistake("there's already a title") }
      @site.title = words.rest()
    }
    :rack => @read_rack(edit words)
    :device => @read_device(edit words)
  }
}

// Takes a new name, and gives it the next position.
fn declare(edit words: Words, edit names: Map<Text, Size>, what: Str) -> Text {
  name = words.name()
  if names.has(name) {
    fail words.mistake("there's already a {what} named '{name}'")
  }

  position = names.size
  names[name] = position
  name
}

fn look_up(words: Words, names: Map<Text, Size>, what: Str, name: Str) -> Size {
  names.get(name) else fail words.mistake("no {what} named '{name}' is listed above")
}

// rack NAME HEIGHT WEIGHT [depth LENGTH]
fn Reader.read_rack(edit self, edit words: Words) {
  name = declare(edit words, edit @racks, "rack")
  slots = words.height()
  weight_limit = words.weight()
  depth = if words.accept("depth") { words.length() } else { usual_depth }
  @site.racks.push(Rack { name, slots, weight_limit, depth })
}

// device NAME HEIGHT WEIGHT [depth LENGTH] [in RACK [at SLOT]]
fn Reader.read_device(edit self, edit words: Words) {
  name = declare(edit words, edit @devices, "device")
  var device = Device { name, height: words.height(), weight: words.weight() }
  if words.accept("depth") { device.depth = words.length() }
  if words.accept("in") { device.pin = @read_pin(edit words) }
  @site.devices.push(device)
}

fn Reader.read_pin(self, edit words: Words) -> Pin {
  name = words.name()
  rack = look_up(words, @racks, "rack", name)
  if not words.accept("at") { return :in_rack(rack) }
  :at(Spot { rack, slot: words.value("a slot from 1 to 100", units.read_slot) })
}
