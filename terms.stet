// The terms that the calls' claims are written in. No code uses them, so you only need them to read
// a claim or to write one.
part of movenow

// The steps begin a route of best moves through the expanded states to the plan's target. By the
// estimates before the call, no way out of those states looks better.
pub spec fn Learned.heads_for_best_target(
  self,
  earlier: Learned<State>,
  world: any World of State,
  inside: [State],
  here: State,
  max_steps: Int,
  plan: Plan<State>,
) -> Bool {
  :about(best) = @estimate(world, here) else return false
  (any way: Way<State> {
    is_way_out(world, inside, here, way.moves)
      and end_of(here, way.moves) == plan.target
      and plan.steps.size == min(way.moves.size, max_steps)
      and plan.steps.is_prefix_of(way.moves)
      and @are_best_moves(world, here, way.moves)
      and earlier.outlook(world, here, way.moves) == best
  })
    and every other: Way<State> {
      if is_way_out(world, inside, here, other.moves)
          and earlier.outlook(world, here, other.moves) is some(outlook) {
        best <= outlook
      }
    }
}

// The steps begin a route through the expanded states to the plan's target, which enters no
// occupied state. No other such way out of those states looks better.
pub spec fn Learned.takes_best_detour(
  self,
  world: any World of State,
  inside: [State],
  here: State,
  occupied: Set<State>,
  max_steps: Int,
  plan: Plan<State>,
) -> Bool {
  any way: Way<State> {
    is_way_out(world, inside, here, way.moves)
      and are_free_moves(world, here, occupied, way.moves)
      and end_of(here, way.moves) == plan.target
      and plan.steps.size == min(way.moves.size, max_steps)
      and plan.steps.is_prefix_of(way.moves)
      and @outlook(world, here, way.moves) is some(best)
      and @no_detour_beats(world, inside, here, occupied, best)
  }
}

// No way out of the expanded states looks shorter than `best`, unless someone else is on it.
pub spec fn Learned.no_detour_beats(
  self,
  world: any World of State,
  inside: [State],
  here: State,
  occupied: Set<State>,
  best: Int,
) -> Bool {
  every other: Way<State> {
    if is_way_out(world, inside, here, other.moves)
        and meets_nobody(here, occupied, other.moves)
        and @outlook(world, here, other.moves) is some(outlook) {
      best <= outlook
    }
  }
}

pub spec fn meets_nobody<State: Key + Copy + Owned>(
  here: State,
  occupied: Set<State>,
  moves: [Move<State>],
) -> Bool {
  every move in moves { move.to == here or not occupied.has(move.to) }
}

// Each step is a legal move from where the last one ended, and none enters an occupied state.
pub spec fn are_free_moves<State: Key + Copy + Owned>(
  world: any World of State,
  start: State,
  occupied: Set<State>,
  steps: [Move<State>],
) -> Bool {
  every n, step in steps {
    world.moves(if n == 0 { start } else { steps[n - 1].to }).has(step)
      and not occupied.has(step.to)
  }
}

// A character heads for a taken goal if that's its best way, unless it has a plan for a free one.
// It only waits short of one if it's beside it, with no room to make.
pub spec fn Learned.heeds_taken_goals(
  self,
  earlier: Learned<State>,
  world: any World of State,
  inside: [State],
  here: State,
  occupied: Set<State>,
  max_steps: Int,
  decision: DecisionAround<State>,
) -> Bool {
  match decision {
    :go(plan) => if occupied.has(plan.target) {
      @walks_up_to_goal(earlier, world, inside, here, occupied, max_steps, plan)
    } else {
      world.is_goal(plan.target)
        or earlier.beats_taken_goals(world, inside, here, occupied, plan.target)
    }
    :wait => earlier.no_hopeful_way_beats(world, inside, here, occupied, Int.max_value() + 1)
      or @is_boxed_in(world, here, occupied)
    :at_goal | :no_route => true
  }
}

// The target is a goal, at the end of the best way out if nobody were on the goals. The steps stop
// just short of it or at `max_steps`, or make room if it's only one move away.
pub spec fn Learned.walks_up_to_goal(
  self,
  earlier: Learned<State>,
  world: any World of State,
  inside: [State],
  here: State,
  occupied: Set<State>,
  max_steps: Int,
  plan: Plan<State>,
) -> Bool {
  world.is_goal(plan.target) and any way: Way<State> {
    is_way_out(world, inside, here, way.moves)
      and is_hopeful(world, here, occupied, way.moves)
      and end_of(here, way.moves) == plan.target
      and earlier.outlook(world, here, way.moves) is some(best)
      and best <= Int.max_value()
      and earlier.no_hopeful_way_beats(world, inside, here, occupied, best)
      and if way.moves.size > 1 {
        plan.steps.size == min(way.moves.size - 1, max_steps) and plan.steps.is_prefix_of(way.moves)
      } else {
        plan.steps.size == 1 and @makes_room(world, here, occupied, plan.steps[0])
      }
  }
}

// A free way out ends at the target, and no way to a taken goal looks shorter.
pub spec fn Learned.beats_taken_goals(
  self,
  world: any World of State,
  inside: [State],
  here: State,
  occupied: Set<State>,
  target: State,
) -> Bool {
  any way: Way<State> {
    is_way_out(world, inside, here, way.moves)
      and are_free_moves(world, here, occupied, way.moves)
      and end_of(here, way.moves) == target
      and @outlook(world, here, way.moves) is some(best)
      and @no_hopeful_way_beats(world, inside, here, occupied, best)
  }
}

pub spec fn Learned.no_hopeful_way_beats(
  self,
  world: any World of State,
  inside: [State],
  here: State,
  occupied: Set<State>,
  best: Int,
) -> Bool {
  every other: Way<State> {
    if is_way_out(world, inside, here, other.moves)
        and is_hopeful(world, here, occupied, other.moves)
        and @outlook(world, here, other.moves) is some(outlook) {
      best <= outlook
    }
  }
}

// The moves meet nobody, except on a goal.
pub spec fn is_hopeful<State: Key + Copy + Owned>(
  world: any World of State,
  here: State,
  occupied: Set<State>,
  moves: [Move<State>],
) -> Bool {
  every move in moves {
    move.to == here or not occupied.has(move.to) or world.is_goal(move.to)
  }
}

pub spec fn Learned.makes_room(
  self,
  world: any World of State,
  here: State,
  occupied: Set<State>,
  step: Move<State>,
) -> Bool {
  @room_distance(world, here, occupied, step) is some(least) and every move in world.moves(here) {
    if @room_distance(world, here, occupied, move) is some(distance) { least <= distance }
  }
}

// A taken goal is one move away, and no move would make room.
pub spec fn Learned.is_boxed_in(
  self,
  world: any World of State,
  here: State,
  occupied: Set<State>,
) -> Bool {
  (any move in world.moves(here) { world.is_goal(move.to) and occupied.has(move.to) })
    and every move in world.moves(here) { @room_distance(world, here, occupied, move) is none }
}

// A move's cost plus the estimate at its end, if it's to another state that's free, and that fits.
pub spec fn Learned.room_distance(
  self,
  world: any World of State,
  here: State,
  occupied: Set<State>,
  move: Move<State>,
) -> Int? {
  if move.to == here or occupied.has(move.to) { return none }
  :about(rest) = @estimate(world, move.to) else return none
  if move.cost + rest <= Int.max_value() { move.cost + rest } else { none }
}

// A list of moves, of any length.
pub spec data Way<State: Key + Copy + Owned> { moves: List<Move<State>> }

// The moves are legal, and stop at the first state that isn't inside.
pub spec fn is_way_out<State: Key + Copy + Owned>(
  world: any World of State,
  inside: [State],
  start: State,
  moves: [Move<State>],
) -> Bool {
  first = moves.first() else return not inside.has(start)
  inside.has(start)
    and world.moves(start).has(first)
    and is_way_out(world, inside, first.to, moves[1..])
}

pub spec fn end_of<State: Key + Copy + Owned>(start: State, moves: [Move<State>]) -> State {
  moves.last()?.to else start
}

// How far a goal looks by these moves: the most, at any state on the way, of the cost to get there
// plus its estimate. It's none if one of them is unreachable.
pub spec fn Learned.outlook(
  self,
  world: any World of State,
  start: State,
  moves: [Move<State>],
) -> Int? {
  :about(distance) = @estimate(world, start) else return none
  first = moves.first() else return distance
  rest = try @outlook(world, first.to, moves[1..])
  max(Int(distance), first.cost + rest)
}

pub spec fn reaches_goal<State: Key + Copy + Owned>(
  world: any World of State,
  start: State,
  route: [Move<State>],
) -> Bool {
  first = route.first() else return world.is_goal(start)
  world.moves(start).has(first) and reaches_goal(world, first.to, route[1..])
}

// Every route to a goal looks longer than an Int can hold.
pub spec fn Learned.looks_too_far(self, world: any World of State, start: State) -> Bool {
  every way: Way<State> {
    if reaches_goal(world, start, way.moves)
        and @outlook(world, start, way.moves) is some(outlook) {
      outlook > Int.max_value()
    }
  }
}

// That many moves at the dearest cost, plus the highest estimate, wouldn't fit in an Int.
pub spec fn Learned.may_overflow(self, world: any World of State, moves: Int) -> Bool {
  every most: Bounds {
    if @is_within(world, most) { most.sum_of(moves) > Int.max_value() }
  }
}

spec fn Learned.is_within(self, world: any World of State, most: Bounds) -> Bool {
  every state: State {
    (if @estimate(world, state) is :about(distance) { distance <= most.estimate } else { true })
      and every move in world.moves(state) { move.cost <= most.cost }
  }
}

pub spec fn Learned.are_best_moves(
  self,
  world: any World of State,
  start: State,
  steps: [Move<State>],
) -> Bool {
  every n, step in steps {
    @is_best_move(world, if n == 0 { start } else { steps[n - 1].to }, step)
  }
}

// The move is legal, the estimate drops by at least its cost, and no other move looks better.
pub spec fn Learned.is_best_move(
  self,
  world: any World of State,
  from: State,
  move: Move<State>,
) -> Bool {
  :about(whole) = @estimate(world, from) else return false
  :about(rest) = @estimate(world, move.to) else return false
  world.moves(from).has(move) and move.cost + rest <= whole and every other in world.moves(from) {
    if @estimate(world, other.to) is :about(other_rest) {
      move.cost + rest <= other.cost + other_rest
    }
  }
}

// No estimate has fallen, and none has risen past any move's cost plus the estimate where it ends.
pub spec fn Learned.is_correction_of(
  self,
  earlier: Learned<State>,
  world: any World of State,
) -> Bool {
  every state: State { @corrects(earlier, world, state) }
}

pub spec fn Learned.corrects(
  self,
  earlier: Learned<State>,
  world: any World of State,
  state: State,
) -> Bool {
  was = earlier.estimate(world, state)
  now = @estimate(world, state)
  was.is_at_most(now)
    and (now == was or every move in world.moves(state) {
      now.is_at_most_sum(move.cost, @estimate(world, move.to))
    })
}

// The state is raised or set aside, so the next pass to begin covers it.
pub spec fn Learned.holds(self, state: State) -> Bool { @roster.holds(@raised, state) }

pub spec fn Learned.is_no_lower_than(
  self,
  earlier: Learned<State>,
  world: any World of State,
) -> Bool {
  every state: State {
    earlier.estimate(world, state).is_at_most(@estimate(world, state))
  }
}

// If the earlier table's pass was sound, so is this one's, and no estimate has gone further past
// the truth than the earlier table's worst.
pub spec fn Learned.is_as_safe_as(
  self,
  earlier: Learned<State>,
  world: any World of State,
) -> Bool {
  not earlier.has_sound_pass(world)
    or (@has_sound_pass(world) and every excess: Distance {
      if is_high_by_at_most(earlier, world, excess) { is_high_by_at_most(self, world, excess) }
    })
}

// What a pass has seen so far makes no goal look farther than this world and this table do.
pub spec fn Learned.has_sound_pass(self, world: any World of State) -> Bool {
  every n, visit in @pass.visits { @is_true_visit(world, n, visit) }
}

pub spec fn is_high_by_at_most<State: Key + Copy + Owned>(
  learned: Learned<State>,
  world: any World of State,
  excess: Int,
) -> Bool {
  every start: State {
    every route: List<Move<State>> {
      if reaches_goal(world, start, route) {
        learned.estimate(world, start) is :about(distance) and distance <= cost_of(route) + excess
      }
    }
  }
}

pub spec fn cost_of<State: Key + Copy + Owned>(route: [Move<State>]) -> Int {
  route.sum(move => move.cost)
}

// In these two, unreachable counts as infinity.
pub spec fn Estimate.is_at_most(self, other: Estimate) -> Bool { @is_at_most_sum(0, other) }

pub spec fn Estimate.is_at_most_sum(self, cost: Int, other: Estimate) -> Bool {
  :about(rest) = other else return true
  self is :about(distance) and distance <= cost + rest
}
