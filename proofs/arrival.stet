// Shows that each call adds to a total that has a limit, so a trip can't go on for ever.
part of proved

spec fn height(learned: Learned<Int>, world: Listed, state: Int) -> Int {
  if learned.estimate(world, state) is :about(distance) { distance } else { 0 }
}

spec fn total_height(learned: Learned<Int>, world: Listed, states: [Int]) -> Int {
  claim result >= 0 and every state in states { height(learned, world, state) <= result }

  first = states.first() else return 0
  height(learned, world, first) + total_height(learned, world, states[1..])
}

// The estimates of all the states but the agent's own. None falls, and the agent moves downhill.
spec fn progress(learned: Learned<Int>, world: Listed, states: [Int], here: Int) -> Int {
  total_height(learned, world, states) - height(learned, world, here)
}

spec fn has_estimates(learned: Learned<Int>, world: Listed, states: [Int]) -> Bool {
  every state in states { learned.estimate(world, state) is :about(_) }
}

proof fn each_call_makes_progress(
  world: Listed,
  before: Learned<Int>,
  after: Learned<Int>,
  states: [Int],
  here: Int,
  steps: [Move<Int>],
) {
  require after.is_correction_of(before, world),
    after.are_best_moves(world, here, steps),
    steps.size > 0
  claim if has_estimates(after, world, states) and states.has(here) {
    progress(after, world, states, steps[steps.size - 1].to) > progress(before, world, states, here)
  }

  claim if is_closed(world, states) and states.has(here) { states.has(steps[steps.size - 1].to) }

  steps_go_downhill(after, world, states, here, steps, steps.size - 1)
  if has_estimates(after, world, states) { total_rises(world, before, after, states, here) }
}

proof fn revising_loses_no_progress(
  world: Listed,
  before: Learned<Int>,
  after: Learned<Int>,
  region: Region,
  here: Int,
) {
  require after.is_no_lower_than(before, world), after.is_as_safe_as(before, world)
  claim if region.is_safe(before, world)
      and before.has_sound_pass(world)
      and region.states.has(here) {
    region.is_safe(after, world)
      and progress(after, world, region.states, here)
        >= progress(before, world, region.states, here)
  }

  if has_estimates(after, world, region.states) {
    total_rises(world, before, after, region.states, here)
  }
}

proof fn steps_go_downhill(
  learned: Learned<Int>,
  world: Listed,
  states: [Int],
  here: Int,
  steps: [Move<Int>],
  n: Int,
) {
  require learned.are_best_moves(world, here, steps), 0 <= n < steps.size
  claim height(learned, world, steps[n].to) < height(learned, world, here)
  claim if is_closed(world, states) and states.has(here) { states.has(steps[n].to) }

  if n > 0 {
    steps_go_downhill(learned, world, states, here, steps, n - 1)
  }
}

proof fn total_rises(
  world: Listed,
  before: Learned<Int>,
  after: Learned<Int>,
  states: [Int],
  here: Int,
) {
  require after.is_no_lower_than(before, world), has_estimates(after, world, states)
  claim total_height(after, world, states) >= total_height(before, world, states)
  claim if states.has(here) {
    progress(after, world, states, here) >= progress(before, world, states, here)
  }

  first = states.first() else return
  prove before.estimate(world, first).is_at_most(after.estimate(world, first))
  total_rises(world, before, after, states[1..], here)
}

proof fn progress_is_limited(learned: Learned<Int>, world: Listed, region: Region, here: Int) {
  claim if region.is_safe(learned, world) and region.states.has(here) and not world.is_goal(here) {
    progress(learned, world, region.states, here)
      < region.states.size * (region.farthest + region.excess)
  }
}

proof fn a_route_fits(learned: Learned<Int>, world: Listed, region: Region, here: Int) {
  claim if region.is_safe(learned, world)
      and region.states.has(here)
      and region.farthest + region.excess <= Int.max_value() {
    not learned.looks_too_far(world, here)
  }

  prove every route: Route {
    if is_high_by_at_most(learned, world, region.excess) and reaches_goal(world, here, route) {
      learned.outlook(world, here, route) is some(outlook)
        and outlook <= cost_of(route) + region.excess
    }
  } by {
    outlook_is_limited(learned, world, region.excess, here, route)
  }
}

proof fn outlook_is_limited(
  learned: Learned<Int>,
  world: Listed,
  excess: Distance,
  start: Int,
  route: [Move<Int>],
) {
  require fits_in_list(route)
  claim if is_high_by_at_most(learned, world, excess) and reaches_goal(world, start, route) {
    learned.outlook(world, start, route) is some(outlook) and outlook <= cost_of(route) + excess
  }

  if route.first() is some(first) {
    outlook_is_limited(learned, world, excess, first.to, route[1..])
  }
}
