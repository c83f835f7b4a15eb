// The package's rules, as README.md gives them. Generic code is proved for the types that it's
// given, so each function here makes a call in a world that can be any finite graph.
//
// The terms are defined in terms.stet, and at the end of this file.
part proofs/routes, proofs/arrival

import ./listed { Listed }
import ./lookahead { explore, moves_from }
import ./movenow {
  Decision, DecisionAround, Distance, Learned, Limit, Move, Revision, are_free_moves, cost_of,
  end_of, fits_in_list, is_high_by_at_most, is_way_out, reaches_goal,
}

pub type Route = List<Move<Int>>

// The rules that `decide` and `decide_around` share. This calls the second if it's given a set.
pub fn decide_either_way(
  edit learned: Learned<Int>,
  world: Listed,
  here: Int,
  occupied: Set<Int>?,
  allowance: Limit,
  max_steps: Limit,
) -> DecisionAround<Int> {
  claim terminates
  claim never panics

  // It keeps to its allowance. This counts in the world itself, so no expansion can go round it.
  claim Listed.moves.calls.size <= allowance
  claim if succeeds and result is :go(plan) { plan.expanded == moves_from.calls.size }

  // A call that fails changes nothing.
  claim if fails { identical(learned, old learned) }

  // Huge numbers elsewhere never stop an agent that has a route whose own numbers fit.
  claim if fails { (old learned).looks_too_far(world, here) }

  // Even with no route, it only fails if sums over the states that it expanded could be too large.
  claim if fails { (old learned).may_overflow(world, moves_from.calls.size + 1) }
  claim if fails { (old learned).may_overflow(world, allowance + 1) }

  claim if succeeds { (result is :at_goal) == world.is_goal(here) }
  claim if succeeds and result is :go(plan) { 1 <= plan.steps.size <= max_steps }

  // `:no_route` is certain.
  claim if succeeds {
    (result is :no_route) == (learned.estimate(world, here) is :unreachable)
  }

  claim if loses_no_route(old learned, world) and succeeds and result is :no_route {
    every route: Route { not reaches_goal(world, here, route) }
  }

  // No estimate falls or gets further past the truth, whoever is standing in the world.
  claim learned.is_no_lower_than(old learned, world)
  claim learned.adds_no_excess(old learned, world)
  claim if is_consistent(old learned, world) { is_consistent(learned, world) }

  // It may be called in the middle of a pass.
  claim learned.keeps_pass_sound(old learned, world)

  decision = match occupied {
    some(states) => learned.decide_around(world, here, states, allowance, max_steps)
    none => widened(learned.decide(world, here, allowance, max_steps))
  }

  proof correcting_adds_no_excess(world, old learned, learned)
  proof two_rules_are_limits_on_excess(old learned, world)
  decision
}

fn widened(take decision: Decision<Int>) -> DecisionAround<Int> {
  match take decision {
    :go(plan) => :go(plan)
    :at_goal => :at_goal
    :no_route => :no_route
  }
}

// The rules for the plans of `decide`.
pub fn decide(
  edit learned: Learned<Int>,
  world: Listed,
  here: Int,
  allowance: Limit,
  max_steps: Limit,
) -> Decision<Int> {
  // Each step is legal, and no other move looks better.
  claim if succeeds and result is :go(plan) { learned.are_best_moves(world, here, plan.steps) }

  // The steps lead toward the target, and that's the most promising frontier state.
  claim if succeeds and result is :go(plan) {
    inside = explore(world, old learned, here, allowance).expanded_states()
    learned.heads_for_best_target(old learned, world, inside, here, max_steps, plan)
  }

  learned.decide(world, here, allowance, max_steps)
}

// The rules for going round others.
pub fn decide_around(
  edit learned: Learned<Int>,
  world: Listed,
  here: Int,
  occupied: Set<Int>,
  allowance: Limit,
  max_steps: Limit,
) -> DecisionAround<Int> {
  // No occupied state is expanded or entered, and each step is legal.
  claim every moves_from<Int>(_, state) returned _ { state == here or not occupied.has(state) }
  claim if succeeds and result is :go(plan) { are_free_moves(world, here, occupied, plan.steps) }

  // A free target is the most promising that it can get to without meeting anyone, and it doesn't
  // give up on a goal because someone's standing on it.
  claim if succeeds and result is :go(plan) and not occupied.has(plan.target) {
    inside = explore(world, old learned, here, allowance, occupied).expanded_states()
    (old learned).takes_best_detour(world, inside, here, occupied, max_steps, plan)
  }

  // An occupied target is a goal, which it walks up to by the best way.
  claim if succeeds and result is :go(plan) and occupied.has(plan.target) {
    inside = explore(world, old learned, here, allowance, occupied).expanded_states()
    learned.walks_up_to_goal(old learned, world, inside, here, occupied, max_steps, plan)
  }

  // It never stands still if it has a way onward that fits in an Int.
  claim if succeeds and result is :wait {
    inside = explore(world, old learned, here, allowance, occupied).expanded_states()
    learned.has_to_wait(old learned, world, inside, here, occupied)
  }

  learned.decide_around(world, here, occupied, allowance, max_steps)
}

// With nothing occupied, the answer and the table are just as `decide` gives them.
pub fn decide_both_ways(
  edit first: Learned<Int>,
  edit second: Learned<Int>,
  world: Listed,
  here: Int,
  allowance: Limit,
  max_steps: Limit,
) -> Bool {
  claim if identical(old first, old second) { result and identical(first, second) }

  alone: Decision<Int>? = first.decide(world, here, allowance, max_steps) catch _ { none }
  around: DecisionAround<Int>? = second.decide_around(
    world,
    here,
    Set(),
    allowance,
    max_steps,
  ) catch _ {
    none
  }

  around == alone.map(decision => widened(decision))
}

pub fn revise(edit learned: Learned<Int>, world: Listed, allowance: Limit) -> Revision {
  claim terminates
  claim never panics
  claim Listed.moves.calls.size <= allowance and result.expanded == moves_from.calls.size
  claim learned.is_no_lower_than(old learned, world)
  claim learned.keeps_pass_sound(old learned, world)
  claim if (old learned).has_sound_pass(world) { learned.adds_no_excess(old learned, world) }

  learned.revise(world, allowance)
}

// Whatever the old table and the new world are, the result is as safe as a new table.
pub fn carry_over(learned: Learned<Int>, _world: Listed) -> Learned<Int> {
  claim terminates
  claim never panics
  claim Listed.moves never called
  claim is_fresh(result, _world)

  // No state is lost.
  claim every state: Int { result.holds(state) == learned.holds(state) }

  learned.carry_over()
}

pub fn new_table(_world: Listed) -> Learned<Int> {
  claim is_fresh(result, _world)

  Learned.new()
}

// The next three rules cover any mix of calls. A fresh table's excess is that of the user's
// estimates, and neither a call nor a harder move adds to it.
pub proof fn fresh_table_is_safe(learned: Learned<Int>, world: Listed) {
  require is_fresh(learned, world)
  claim every state: Int {
    world.is_goal(state) or learned.estimate(world, state) == :about(world.estimate(state))
  }

  claim loses_no_route(learned, world)
  claim if guesses_low(world) { is_admissible(learned, world) }
  claim every highest: Distance {
    if every state: Int { world.estimate(state) <= highest } {
      is_high_by_at_most(learned, world, highest)
    }
  }
}

// Moves may vanish or get dearer between calls.
pub proof fn table_outlasts_harder_moves(learned: Learned<Int>, earlier: Listed, later: Listed) {
  require is_no_easier(later, earlier)
  claim if learned.has_sound_pass(earlier) { learned.has_sound_pass(later) }
  claim every excess: Distance {
    if is_high_by_at_most(learned, earlier, excess) { is_high_by_at_most(learned, later, excess) }
  } by {
    excess_outlasts_harder_moves(learned, earlier, later, excess)
  }
}

// So a table that was never too high stays so, and no table loses a route.
pub proof fn two_rules_are_limits_on_excess(learned: Learned<Int>, world: Listed) {
  claim is_admissible(learned, world) == is_high_by_at_most(learned, world, 0)
  claim loses_no_route(learned, world) == is_high_by_at_most(learned, world, Int.max_value())
}

// The agent works its way out of dead ends, whether or not it's `revising` on each tick. Returns
// where it is when it stops.
pub fn travel(
  edit learned: Learned<Int>,
  world: Listed,
  start: Int,
  allowance: Limit,
  max_steps: Limit,
  revising: Limit?,
  max_ticks: Size,
  _region: Region,
) -> Int {
  spec has_no_trap = _region.is_safe(old learned, world)
    and _region.states.has(start)
    and (revising is none or (old learned).has_sound_pass(world))

  claim if has_no_trap and _region.farthest + _region.excess <= Int.max_value() { succeeds }
  claim if has_no_trap
      and max_ticks >= _region.states.size * (_region.farthest + _region.excess)
      and succeeds {
    world.is_goal(result)
  }

  var here = start
  for _tick in 0..max_ticks {
    invariant if has_no_trap { _region.is_safe(learned, world) and _region.states.has(here) }
    invariant if has_no_trap { progress(learned, world, _region.states, here) >= _tick }
    invariant if has_no_trap { revising is none or learned.has_sound_pass(world) }

    if revising is some(slice) {
      spec unrevised = learned
      _ = learned.revise(world, slice)
      proof revising_loses_no_progress(world, unrevised, learned, _region, here)
    }

    spec before = learned
    proof a_route_fits(learned, world, _region, here)
    decision = learned.decide(world, here, allowance, max_steps)
    proof excess_is_kept(world, before, learned, _region.excess)
    :go(plan) = decision else return here
    proof each_call_makes_progress(world, before, learned, _region.states, here, plan.steps)
    here = plan.steps[plan.steps.size - 1].to
  }

  proof progress_is_limited(learned, world, _region, here)
  here
}

// With consistent estimates, "most promising" has its usual meaning: the least cost plus estimate.
pub proof fn outlook_is_cost_plus_estimate(
  learned: Learned<Int>,
  world: Listed,
  inside: [Int],
  start: Int,
  route: [Move<Int>],
) {
  require is_consistent(learned, world), is_way_out(world, inside, start, route)
  claim match learned.estimate(world, end_of(start, route)) {
    :about(left) =>
      learned.outlook(world, start, route) is some(outlook) and outlook == cost_of(route) + left
    :unreachable => learned.outlook(world, start, route) is none
  }

  if route.first() is some(first) {
    outlook_is_cost_plus_estimate(learned, world, inside, first.to, route[1..])
  }
}

pub spec fn is_fresh(learned: Learned<Int>, world: Listed) -> Bool {
  learned.raised.is_empty() and learned.has_sound_pass(world)
}

// No move lowers an estimate by more than it costs.
pub spec fn is_consistent(learned: Learned<Int>, world: Listed) -> Bool {
  every state: Int {
    every move in world.moves(state) {
      learned.estimate(world, state).is_at_most_sum(move.cost, learned.estimate(world, move.to))
    }
  }
}

// The goals and the guesses are the same, and each move could be made before, for no more.
pub spec fn is_no_easier(later: Listed, earlier: Listed) -> Bool {
  every state: Int {
    later.is_goal(state) == earlier.is_goal(state)
      and later.estimate(state) == earlier.estimate(state)
      and every move in later.moves(state) {
        any was in earlier.moves(state) { was.to == move.to and was.cost <= move.cost }
      }
  }
}

// No estimate of the user's is above the cost of any route to a goal.
pub spec fn guesses_low(world: Listed) -> Bool {
  every start: Int {
    every route: Route {
      if reaches_goal(world, start, route) { world.estimate(start) <= cost_of(route) }
    }
  }
}

// Nor is any estimate of the table's.
pub spec fn is_admissible(learned: Learned<Int>, world: Listed) -> Bool {
  every start: Int {
    every route: Route {
      if reaches_goal(world, start, route) {
        learned.estimate(world, start) is :about(distance) and distance <= cost_of(route)
      }
    }
  }
}

// No state that has a route to a goal is marked as unreachable.
pub spec fn loses_no_route(learned: Learned<Int>, world: Listed) -> Bool {
  every start: Int {
    every route: Route {
      if reaches_goal(world, start, route) { learned.estimate(world, start) is :about(_) }
    }
  }
}

pub data Region { states: List<Int>, farthest: Distance, excess: Distance }

// The agent can't leave these states before it arrives, and each is within `farthest` of a goal. No
// estimate is more than `excess` too high.
pub spec fn Region.is_safe(self, learned: Learned<Int>, world: Listed) -> Bool {
  is_high_by_at_most(learned, world, @excess)
    and is_closed(world, @states)
    and every state in @states {
      any route: Route {
        reaches_goal(world, state, route) and cost_of(route) <= @farthest
      }
    }
}

pub spec fn is_closed(world: Listed, states: [Int]) -> Bool {
  every state in states {
    world.is_goal(state) or every move in world.moves(state) { states.has(move.to) }
  }
}
