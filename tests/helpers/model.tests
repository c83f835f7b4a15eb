// A slow, plain model of calls and passes, from README.md and NOTES.md. Nothing here calls the
// package's code. States are numbered from 0, and a list of estimates has one for each state.
import /listed { Listed }
import /movenow { Move, Plan }

// Stands for "unreachable". It's far beyond any distance in a sample.
pub const endless = 1_000_000

// The states that a call should expand, in order, if it can only count up to `most`.
pub fn expansions(
  world: Listed,
  estimates: [Int],
  here: Int,
  allowance: Int,
  most: Int = endless - 1,
) -> List<Int> {
  var found: List<Int> = [here], inside = List<Int>()
  var traveled = List.filled(estimates.size, endless)
  traveled[here] = 0
  while inside.size < allowance {
    waiting =
      found.filter(state => not inside.has(state) and traveled[state] + estimates[state] <= most)
    next =
      waiting.min_by(state => (traveled[state] + estimates[state], -traveled[state])) else break
    if world.is_goal(next) { break }

    inside.push(next)
    for move in world.moves(next) {
      found.push_unique(move.to)
      traveled[move.to] = min(traveled[move.to], traveled[next] + move.cost)
    }
  }

  inside
}

// The estimates after a call that expanded the states `inside`.
pub fn corrected(world: Listed, before: [Int], inside: [Int]) -> List<Int> {
  var after = copy before
  for state in inside { after[state] = endless }
  for _ in inside {
    for state in inside {
      after[state] = max(before[state], least_onward(world, after, state))
    }
  }

  after
}

pub fn least_onward(world: Listed, values: [Int], state: Int) -> Int {
  var least = endless
  for move in world.moves(state) { least = min(least, move.cost + values[move.to]) }
  least
}

// The moves from a state to its target, given the corrected estimates. Of moves that tie in every
// way, `min_by` takes the first.
pub fn route(world: Listed, after: [Int], inside: [Int], from: Int) -> List<Move<Int>> {
  if not inside.has(from) { return [] }
  least = least_onward(world, after, from)
  best = world.moves(from).filter(move => move.cost + after[move.to] == least)
  routes = best.map(move => List.filled(1, move) + route(world, after, inside, move.to))
  routes.min_by(moves => {
    target = moves[moves.size - 1].to
    (not world.is_goal(target), after[target])
  }) else panic("a state that has an estimate has a way out")
}

// The world that `decide_around` plans in. It learns in the whole one.
pub fn without(world: Listed, occupied: Set<Int>, here: Int) -> Listed {
  var open = world
  for _, edit moves in open.exits {
    moves.retain(move => move.to == here or not occupied.has(move.to))
  }

  open
}

// The plan of a call of `decide_around` that expanded the states `inside`, or none if it waits.
pub fn plan_around(
  world: Listed,
  before: [Int],
  inside: [Int],
  here: Int,
  occupied: Set<Int>,
  max_steps: Size,
  most: Int = endless - 1,
) -> Plan<Int>? {
  open = without(world, occupied, here)
  free = best_way(open, before, inside, here, most)
  hopeful =
    best_way(without(world, occupied.difference(world.goals), here), before, inside, here, most)

  is_goal_free = free is some(way) and world.is_goal(end_of(way))
  if not is_goal_free and hopeful is some(way) and occupied.has(end_of(way)) {
    var steps = copy way[..way.size - 1].first_items(max_steps)
    if steps.is_empty() {
      steps.push(try room(open, corrected(world, before, inside), here, most))
    }

    return Plan { steps, target: end_of(way), expanded: inside.size }
  }

  way = try free
  Plan { steps: way.first_items(max_steps), target: end_of(way), expanded: inside.size }
}

fn best_way(world: Listed, before: [Int], inside: [Int], here: Int, most: Int) -> List<Move<Int>>? {
  after = corrected(world, before, inside)
  if after[here] <= most { route(world, after, inside, here) } else { none }
}

fn end_of(way: [Move<Int>]) -> Int { way[way.size - 1].to }

// The move that makes room beside a taken goal.
fn room(open: Listed, after: [Int], here: Int, most: Int) -> Move<Int>? {
  moves = open.moves(here).filter(move => move.to != here and move.cost + after[move.to] <= most)
  moves.min_by(move => move.cost + after[move.to])
}

// The states that a pass expands, of those that it covers.
pub fn revisited(world: Listed, before: [Int], covered: Set<Int>) -> List<Int> {
  covered.keys().filter(state => not world.is_goal(state) and before[state] != endless).sorted()
}

// The estimates after a pass, with no other calls between its slices.
pub fn revised(world: Listed, before: [Int], covered: Set<Int>) -> List<Int> {
  corrected(world, before, revisited(world, before, covered))
}
