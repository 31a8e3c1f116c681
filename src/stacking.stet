// What's in each bay, in order from the bottom up, and the one kind of move that changes it.
import ./room { Room, Shares, may_go_in }
import ./site { Site, Spot }

// A blank is one empty slot. A bay's items always fill it exactly, so they can't overlap.
pub type Item = device(Size) | blank

pub type Stacking {
  pub readonly stacks: List<List<Item>>,  // For each bay.
  pub readonly spots: List<Spot>,         // For each device.
  spare_weight: List<Int>,                // For each rack.
}

// Stacks each bay's share from the bottom, with the most weight per slot lowest.
pub fn Stacking.new(site: Site, room: Room, shares: Shares) -> Stacking {
  // Each loose device's spot is set below.
  spots = site.devices.map(device => {
    if device.pin is :at(spot) { spot } else { Spot { rack: 0, slot: 1 } }
  })

  var stacking = Stacking { stacks: [], spots, spare_weight: room.spare_weight }
  for bay, share in shares {
    densest_first = share.sorted_by(i => -F64(site.devices[i].weight) / F64(site.devices[i].height))
    var stack = densest_first.map(device => Item.device(device))
    stack.grow_by(room.bays[bay].size - height_of(site, stack), :blank)
    stacking.spare_weight[room.bays[bay].rack] -= weight_of(site, stack)
    stacking.stacks.push(stack)
    stacking.update_spots(site, room, bay)
  }

  stacking
}

fn height_of(site: Site, items: [Item]) -> Int {
  items.sum(item => if item is :device(index) { Int(site.devices[index].height) } else { 1 })
}

fn device_height(site: Site, items: [Item]) -> Int {
  items.sum(item => if item is :device(index) { Int(site.devices[index].height) } else { 0 })
}

fn weight_of(site: Site, items: [Item]) -> Int {
  items.sum(item => if item is :device(index) { Int(site.devices[index].weight) } else { 0 })
}

fn Stacking.update_spots(edit self, site: Site, room: Room, bay: Size) {
  var slot: Int = room.bays[bay].first
  for item in @stacks[bay] {
    match item {
      :blank => slot += 1
      :device(index) => {
        @spots[index] = Spot { rack: room.bays[bay].rack, slot }
        slot += site.devices[index].height
      }
    }
  }
}

// Some neighboring items in a bay's stack. An empty span is just a position.
pub data Span { bay: Size, start: Size, end: Size } where start <= end

// Has two spans trade places. Returns false, and changes nothing, if that would break a rule.
pub fn Stacking.exchange(edit self, site: Site, room: Room, a: Span, b: Span) -> Bool {
  if a.bay == b.bay { return @exchange_within_bay(site, room, a, b) }

  from_a = copy @stacks[a.bay][a.start..a.end]
  from_b = copy @stacks[b.bay][b.start..b.end]
  if not (@has_space(site, room, a, from_b) and @has_space(site, room, b, from_a)) { return false }

  rack_a = room.bays[a.bay].rack
  rack_b = room.bays[b.bay].rack
  if rack_a != rack_b {
    gain = weight_of(site, from_b) - weight_of(site, from_a)
    if gain > @spare_weight[rack_a] or -gain > @spare_weight[rack_b] { return false }
    @spare_weight[rack_a] -= gain
    @spare_weight[rack_b] += gain
  }

  @replace_span(site, room, a, from_b)
  @replace_span(site, room, b, from_a)
  true
}

fn Stacking.exchange_within_bay(edit self, site: Site, room: Room, a: Span, b: Span) -> Bool {
  (low, high) = if a.start <= b.start { (a, b) } else { (b, a) }
  if low.end > high.start { return false }

  // Reversing the whole stretch swaps the spans, and reversing each part first keeps its order.
  edit stack = @stacks[a.bay]
  stack[low.start..low.end].reverse()
  stack[low.end..high.start].reverse()
  stack[high.start..high.end].reverse()
  stack[low.start..high.end].reverse()
  @update_spots(site, room, a.bay)
  true
}

fn Stacking.has_space(self, site: Site, room: Room, span: Span, arriving: [Item]) -> Bool {
  stack = @stacks[span.bay]
  bay = room.bays[span.bay]
  staying = device_height(site, stack) - device_height(site, stack[span.start..span.end])
  staying + device_height(site, arriving) <= bay.size and arriving.all(item => {
    if item is :device(index) { may_go_in(site, site.devices[index], bay.rack) } else { true }
  })
}

// The nearest empty stretch takes up any difference in height, so that devices that were touching
// still are, and those beyond that stretch stay where they were.
fn Stacking.replace_span(edit self, site: Site, room: Room, span: Span, arriving: [Item]) {
  edit stack = @stacks[span.bay]
  stack = stack[..span.start] + arriving + stack[span.end..]
  excess = height_of(site, stack) - room.bays[span.bay].size
  for _ in 0..excess {
    _ = stack.remove(nearest_blank(stack, span.start) else panic("has_space found enough blanks"))
  }

  for _ in excess..0 {
    stack.insert(nearest_blank(stack, span.start) else stack.size, :blank)
  }

  @update_spots(site, room, span.bay)
}

fn nearest_blank(stack: [Item], position: Size) -> Size? {
  for reach in 0..=max(position, stack.size) {
    if stack.get(position + reach) == :blank { return position + reach }
    if stack.get(position - reach) == :blank { return position - reach }
  }

  none
}

// Makes one bay, and the weight in its rack, the same as in another stacking.
pub fn Stacking.copy_bay(edit self, room: Room, source: Stacking, bay: Size) {
  @stacks[bay].clear()
  @stacks[bay].extend(source.stacks[bay])
  @spare_weight[room.bays[bay].rack] = source.spare_weight[room.bays[bay].rack]
  for item in source.stacks[bay] {
    if item is :device(index) { @spots[index] = source.spots[index] }
  }
}

// Returns a loose device's bay, and its position in that bay's stack.
pub fn Stacking.locate(self, room: Room, device: Size) -> (Size, Size) {
  for bay, stack in @stacks {
    if room.bays[bay].rack != @spots[device].rack { continue }
    if stack.find(:device(device)) is some(position) { return (bay, position) }
  }

  panic("every loose device is in a bay")
}
