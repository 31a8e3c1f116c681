// Searches for a layout with a good score, by simulated annealing.
import parallel
import random
import ./fit
import ./groups { Group, Level }
import ./room { NoFit, Room }
import ./route { Row }
import ./score { Favor, Score }
import ./site { Site, Spot }
import ./stacking { Span, Stacking }
import ./units { meter, millimeter }

// The same options always give the same layout, on any number of cores.
pub data Options { favor: Favor = :balance, seed: u32 = 1, moves_per_device: Size = 10_000 }

// Each attempt starts afresh, and weighs a shortfall by one of these. A light penalty lets the
// search pass through layouts where a cable doesn't reach, and a heavy one makes it leave them.
const penalties: [F64] = [1.0, 3.0, 10.0, 300.0]

// If those all leave a cable short, further attempts use a penalty that drowns out every cost.
const rescues = 4
const rescue_rounds = 3
const overriding = 1e6

// If those fail too, rounds of brief attempts each share out whole groups in another way.
const regroup_rounds = 6
const regroups = 4
const regroup_brevity = 10  // They make this many times fewer moves.

const final_temperature = F64(10 * millimeter)
const sample_moves = 200
const moves_per_group_move = 100

pub fn best_layout(site: Site, room: Room, start: Stacking, options: Options) -> List<Spot> {
  if room.loose.is_empty() { return start.spots }

  problem = Problem.new(site, room, options.favor)
  moves = options.moves_per_device * room.loose.size
  var best = best_of(parallel.filled_by(penalties.size, attempt => {
    var search = Search.new(problem, start, random.stream(options.seed, attempt))
    search.anneal(problem, moves, penalties[attempt])
    take search.best
  }))

  if best.score.shortfall > 0 {
    best = best_of(parallel.filled_by(rescues, attempt => {
      rescue(problem, best.stacking, moves, random.stream(options.seed, penalties.size + attempt))
    }))
  }

  for level in Level.all {
    if best.score.shortfall > 0 and regroup(problem, level, moves, options.seed) is some(found) {
      best = found
    }
  }

  // Annealing ends while it's still warm enough to leave a light device too high.
  var search = Search.new(problem, best.stacking, random.new(options.seed))
  while search.settle(problem) {}
  search.current.spots
}

fn best_of(candidates: [Candidate]) -> Candidate {
  candidates.min_by(candidate => candidate.score) else panic("there's always an attempt")
}

// Looks for any layout in which every cable reaches, whatever it costs, and then improves on it.
fn rescue(problem: Problem, start: Stacking, moves: Int, rng: random.Rng) -> Candidate {
  var search = Search.new(problem, start, rng)
  for _ in 0..rescue_rounds {
    search.cool(problem, moves, overriding, overriding * F64(meter), overriding * F64(meter / 20))
    if search.best.score.shortfall == 0 { break }
  }

  polish(problem, search.best.stacking, moves, search.rng)
}

fn polish(problem: Problem, start: Stacking, moves: Int, rng: random.Rng) -> Candidate {
  var search = Search.new(problem, start, rng)
  search.cool(problem, moves, overriding, F64(meter), final_temperature)
  take search.best
}

// Starts again with each group whole in one rack. Returns a layout only if every cable reaches.
fn regroup(problem: Problem, level: Level, moves: Int, seed: u32) -> Candidate? {
  all_groups = try groups.find(problem.site, level)
  for round in 0..regroup_rounds {
    attempts = parallel.filled_by(regroups, attempt => {
      var rng = random.stream(seed, penalties.size + rescues + round * regroups + attempt)
      rescue_groups(problem, all_groups, moves.ceil_div(regroup_brevity), edit rng)
    })

    if attempts.filter_map(found => found).min_by(found => found.score) is some(best) {
      return polish(problem, best.stacking, moves, random.new(seed))
    }
  }

  none
}

// The groups stay pinned throughout, or the heat of the rescue would split them again. Returns none
// if they don't fit, or if a cable is left short.
fn rescue_groups(
  problem: Problem,
  all_groups: [Group],
  moves: Int,
  edit rng: random.Rng,
) -> Candidate? {
  site = groups.pin_to_racks(problem.site, all_groups, edit rng) catch NoFit(_) { return none }
  shares = fit.share_out(site, problem.room) catch NoFit(_) { return none }
  start = Stacking(site, problem.room, shares)
  found = rescue(Problem.new(site, problem.room, problem.favor), start, moves, rng)
  if found.score.shortfall == 0 { found } else { none }
}

// What stays the same throughout a search.
type Problem {
  site: read Site,
  room: read Room,
  row: Row,
  favor: Favor,
  connections_of: List<List<Size>>,  // For each device.
}

fn Problem.new(site: Site, room: Room, favor: Favor) -> Problem {
  var connections_of = site.devices.map(_ => List<Size>())
  for index, connection in site.connections {
    devices = Set.of(connection.device_ports().map(end => end.device))
    for device in devices { connections_of[device].push(index) }
  }

  Problem { site, room, row: Row(site), favor, connections_of }
}

type Candidate { stacking: Stacking, score: Score }

// A move is tried on `trial`, and then either copied to `current` or undone from it.
type Search {
  rng: random.Rng,
  current: Stacking,
  trial: Stacking,
  score: Score,
  connection_scores: List<Score>,
  rescored: List<(Size, Score)> = [],  // The connections that the trial moves, with new scores.
  best: Candidate,
}

fn Search.new(problem: Problem, start: Stacking, rng: random.Rng) -> Search {
  total = score.of_layout(problem.site, start.spots, problem.favor)
  Search {
    rng,
    current: start,
    trial: start,
    score: total,
    connection_scores: problem.site.connections.map(connection => {
      score.of_connection(problem.site, problem.row, start.spots, connection)
    }),
    best: Candidate { stacking: start, score: total },
  }
}

fn Search.anneal(edit self, problem: Problem, moves: Int, penalty: F64) {
  // It starts as hot as a typical move is large, which a short random walk measures.
  var total_change = 0.0
  for _ in 0..sample_moves {
    total_change += @try_move(problem, F64.infinity(), penalty).abs()
  }

  hot = final_temperature + total_change / F64(sample_moves)
  @cool(problem, moves, penalty, hot, final_temperature)
}

fn Search.cool(edit self, problem: Problem, moves: Int, penalty: F64, hot: F64, cold: F64) {
  var temperature = hot
  cooling = (cold / hot).pow(1.0 / F64(moves))
  for _ in 0..moves {
    tolerance = -temperature * (1.0 - @rng.float()).ln()
    _ = @try_move(problem, tolerance, penalty)
    temperature *= cooling
  }
}

// Makes a random move, and keeps it unless it does more harm than `tolerance`. Returns the harm.
fn Search.try_move(edit self, problem: Problem, tolerance: F64, penalty: F64) -> F64 {
  device = @any_device(problem)
  bays = if @rng.below(moves_per_group_move) == 0 {
    @move_group(problem, device) else return 0.0
  } else {
    @exchange_spans(problem, device) else return 0.0
  }

  touched = bays[..if bays[0] == bays[1] { 1 } else { 2 }]
  change = @rescore(problem, touched)
  harm = F64(change.cost) + penalty * F64(change.shortfall)
  if harm > tolerance { @undo(problem, touched) } else { @keep(problem, touched, change) }
  harm
}

fn Search.undo(edit self, problem: Problem, bays: [Size]) {
  for bay in bays { @trial.copy_bay(problem.room, @current, bay) }
}

fn Search.keep(edit self, problem: Problem, bays: [Size], change: Score) {
  for bay in bays { @current.copy_bay(problem.room, @trial, bay) }
  for (connection, new_score) in @rescored { @connection_scores[connection] = new_score }
  @score = @score.plus(change)
  if @score < @best.score { @best = Candidate { stacking: @current, score: @score } }
}

// Tries lifting each item over each device above it in its bay. Returns whether anything moved.
// Each move that's kept betters the score, or lowers devices at no cost, so repeating this ends.
fn Search.settle(edit self, problem: Problem) -> Bool {
  var has_changed = false
  for bay in 0..problem.room.bays.size {
    size = @current.stacks[bay].size
    for low in 0..size {
      for high in low + 1..size {
        if @try_lift(problem, bay, low, high) { has_changed = true }
      }
    }
  }

  has_changed
}

// Lifts the item at `low` to `high`, so that those in between come down. A device has to gain by
// that, and a blank only has to do no harm. Returns whether it did.
fn Search.try_lift(edit self, problem: Problem, bay: Size, low: Size, high: Size) -> Bool {
  if @current.stacks[bay][high] == :blank { return false }
  is_blank = @current.stacks[bay][low] == :blank
  lifted = Span { bay, start: low, end: low + 1 }
  passed = Span { bay, start: low + 1, end: high + 1 }
  if not @trial.exchange(problem.site, problem.room, lifted, passed) {
    panic("neighboring spans can always trade places")
  }

  change = @rescore(problem, [bay])
  is_kept = if is_blank { change <= Score {} } else { change < Score {} }
  if is_kept { @keep(problem, [bay], change) } else { @undo(problem, [bay]) }
  is_kept
}

// Returns how much worse the trial's score is, from just the devices that moved.
fn Search.rescore(edit self, problem: Problem, bays: [Size]) -> Score {
  site = problem.site
  var change = Score {}
  @rescored.clear()
  for bay in bays {
    for item in @trial.stacks[bay] {
      :device(device) = item else continue
      if not @has_moved(device) { continue }
      change = change.plus(
        score.of_device(site.devices[device], @trial.spots[device], problem.favor)
      ).minus(score.of_device(site.devices[device], @current.spots[device], problem.favor))

      for index in problem.connections_of[device] {
        connection = site.connections[index]

        // If both ends moved, the connection is counted with the device at its start.
        if connection.from is :device(start)
            and start.device != device
            and @has_moved(start.device) {
          continue
        }

        new_score = score.of_connection(site, problem.row, @trial.spots, connection)
        change = change.plus(new_score).minus(@connection_scores[index])
        @rescored.push((index, new_score))
      }
    }
  }

  change
}

fn Search.has_moved(self, device: Size) -> Bool { @trial.spots[device] != @current.spots[device] }

fn Search.any_device(edit self, problem: Problem) -> Size {
  problem.room.loose[@rng.below(problem.room.loose.size)]
}

// One span begins or ends with the device. The other, which may be empty, is most often beside a
// device too, since that's where the good places are. Returns the bays that changed, if any did.
fn Search.exchange_spans(edit self, problem: Problem, device: Size) -> [Size; 2]? {
  (bay, position) = @current.locate(problem.room, device)
  first = @span_from(bay, position, 1 + @span_size())
  (other_bay, other_position) = match @rng.below(4) {
    0 => (bay, @rng.below(@current.stacks[bay].size))
    1 => {
      any_bay = @rng.below(@current.stacks.size)
      (any_bay, @rng.below(@current.stacks[any_bay].size))
    }
    else => @current.locate(problem.room, @any_device(problem))
  }

  second = @span_from(other_bay, other_position, @span_size())
  if @trial.exchange(problem.site, problem.room, first, second) { [bay, other_bay] } else { none }
}

// Long spans are rare, but they let a group that's cabled together move as one.
fn Search.span_size(edit self) -> Int {
  match @rng.below(16) {
    0..=8 => 0
    9..=12 => 1
    13..=14 => @rng.between(2, 5)
    else => @rng.between(6, 40)
  }
}

// Takes up to `size` items, going either up or down from the one at `position`.
fn Search.span_from(edit self, bay: Size, position: Size, size: Int) -> Span {
  if @rng.below(2) == 0 {
    Span { bay, start: position, end: min(position + size, @current.stacks[bay].size) }
  } else {
    Span { bay, start: max(position + 1 - size, 0), end: position + 1 }
  }
}

// Sends the device, and those most tightly cabled to it, to the bottom of another bay, as far as
// they fit. Two groups that are interleaved in one rack can't be parted by spans, since each device
// that leaves alone makes the score far worse.
fn Search.move_group(edit self, problem: Problem, device: Size) -> [Size; 2]? {
  (bay, _) = @current.locate(problem.room, device)
  target = Span { bay: @rng.below(@current.stacks.size), start: 0, end: 0 }
  if target.bay == bay { return none }

  neighbors = @current.stacks[bay].filter_map(item => if item is :device(i) { i } else { none })
  group = problem.group_around(device, neighbors, @rng.between(1, neighbors.size))
  for member in reverse neighbors {
    if not group.has(member) { continue }
    (_, position) = @trial.locate(problem.room, member)
    source = Span { bay, start: position, end: position + 1 }
    _ = @trial.exchange(problem.site, problem.room, source, target)
  }

  [bay, target.bay]
}

// Grows a group from one device, each time adding the candidate with the most cables into it.
fn Problem.group_around(self, first: Size, candidates: [Size], size: Int) -> List<Size> {
  var group = List<Size>(), links = List.filled(@site.devices.size, 0), member = first
  loop {
    group.push(member)
    if group.size >= size { return group }
    for index in @connections_of[member] {
      if @site.connections[index].from is :device(end) { links[end.device] += 1 }
      if @site.connections[index].to is :device(end) { links[end.device] += 1 }
    }

    member = candidates.filter(device => not group.has(device)).max_by(device => links[device])
      else return group
  }
}
