// The terms that the calls' claims are written in. No code uses them, so you only need them to read
// a claim or to write one.
part of movenow

// What `decide` may answer, given the tables before and after the call.
spec fn Learned.is_right_alone(
  self,
  earlier: Learned<State>,
  world: any World of State,
  here: State,
  allowance: Limit,
  max_steps: Int,
  decision: Decision<State>,
) -> Bool {
  if world.is_goal(here) { return decision is :at_goal }
  if @estimate(world, here) is :unreachable { return decision is :no_route }
  :go(plan) = decision else return false
  inside = lookahead.explore(world, earlier, here, allowance).expanded_states()
  1 <= plan.steps.size <= max_steps
    and @are_best_moves(world, here, plan.steps)
    and @heads_for_best_target(earlier, world, inside, here, max_steps, plan)
}

// What `decide_around` may answer.
spec fn Learned.is_right_around(
  self,
  earlier: Learned<State>,
  world: any World of State,
  here: State,
  occupied: Set<State>,
  allowance: Limit,
  max_steps: Int,
  decision: DecisionAround<State>,
) -> Bool {
  if world.is_goal(here) { return decision is :at_goal }
  if @estimate(world, here) is :unreachable { return decision is :no_route }
  inside = lookahead.explore(world, earlier, here, allowance, occupied).expanded_states()
  match decision {
    :go(plan) => @is_plan_around(earlier, world, inside, here, occupied, max_steps, plan)
    :wait => @has_to_wait(earlier, world, inside, here, occupied)
    :at_goal | :no_route => false
  }
}

spec fn Learned.is_plan_around(
  self,
  earlier: Learned<State>,
  world: any World of State,
  inside: [State],
  here: State,
  occupied: Set<State>,
  max_steps: Int,
  plan: Plan<State>,
) -> Bool {
  1 <= plan.steps.size <= max_steps
    and are_free_moves(world, here, occupied, plan.steps)
    and if occupied.has(plan.target) {
      @walks_up_to_goal(earlier, world, inside, here, occupied, max_steps, plan)
    } else {
      earlier.takes_best_detour(world, inside, here, occupied, max_steps, plan)
    }
}

// The steps begin a best way out, which is made of best moves and looks as long as `here` now does.
pub spec fn Learned.heads_for_best_target(
  self,
  earlier: Learned<State>,
  world: any World of State,
  inside: [State],
  here: State,
  max_steps: Int,
  plan: Plan<State>,
) -> Bool {
  :about(best) = @estimate(world, here) else return false
  any way: Way<State> {
    earlier.best_outlook(world, inside, here, SpecSet(), way.moves) == best
      and plan.follows(here, way.moves, max_steps)
      and @are_best_moves(world, here, way.moves)
  }
}

// The steps begin a best way out that meets nobody. Unless it ends at a goal, no way would look
// shorter even if nobody were on the goals.
pub spec fn Learned.takes_best_detour(
  self,
  world: any World of State,
  inside: [State],
  here: State,
  occupied: Set<State>,
  max_steps: Int,
  plan: Plan<State>,
) -> Bool {
  blocked = others(occupied, here)
  any way: Way<State> {
    @best_outlook(world, inside, here, blocked, way.moves) is some(best)
      and plan.follows(here, way.moves, max_steps)
      and are_free_moves(world, here, occupied, way.moves)
      and (world.is_goal(plan.target)
        or @no_way_beats(world, inside, here, except_goals(world, blocked), best))
  }
}

// The target is a goal, at the end of a best way out if nobody were on the goals. The steps stop
// just short of it or at `max_steps`, or make room if it's only one move away.
pub spec fn Learned.walks_up_to_goal(
  self,
  earlier: Learned<State>,
  world: any World of State,
  inside: [State],
  here: State,
  occupied: Set<State>,
  max_steps: Int,
  plan: Plan<State>,
) -> Bool {
  blocked = except_goals(world, others(occupied, here))
  world.is_goal(plan.target) and any way: Way<State> {
    earlier.best_outlook(world, inside, here, blocked, way.moves) is some(best)
      and best <= Int.max_value()
      and if way.moves.size > 1 {
        plan.follows(here, way.moves, min(way.moves.size - 1, max_steps))
      } else {
        end_of(here, way.moves) == plan.target
          and plan.steps.size == 1
          and @makes_room(world, here, occupied, plan.steps[0])
      }
  }
}

// No way out that meets nobody fits in an Int. Nor does one to a taken goal, unless the character
// is already beside it with no room to make.
pub spec fn Learned.has_to_wait(
  self,
  earlier: Learned<State>,
  world: any World of State,
  inside: [State],
  here: State,
  occupied: Set<State>,
) -> Bool {
  blocked = others(occupied, here)
  too_long = Int.max_value() + 1
  earlier.no_way_beats(world, inside, here, blocked, too_long)
    and (earlier.no_way_beats(world, inside, here, except_goals(world, blocked), too_long)
      or @is_boxed_in(world, here, occupied))
}

// The moves end at the plan's target, and its steps are as many of them as the limit allows.
pub spec fn Plan.follows<State: Key + Copy + Owned>(
  self,
  here: State,
  moves: [Move<State>],
  limit: Int,
) -> Bool {
  end_of(here, moves) == @target
    and @steps.size == min(moves.size, limit)
    and @steps.is_prefix_of(moves)
}

// How long the moves look, if they're a best way out of those that avoid the blocked states.
pub spec fn Learned.best_outlook(
  self,
  world: any World of State,
  inside: [State],
  here: State,
  blocked: SpecSet<State>,
  moves: [Move<State>],
) -> Int? {
  if not (is_way_out(world, inside, here, moves) and avoids(blocked, moves)) { return none }
  outlook = try @outlook(world, here, moves)
  if @no_way_beats(world, inside, here, blocked, outlook) { outlook } else { none }
}

// No way out that avoids the blocked states looks shorter than `best`.
pub spec fn Learned.no_way_beats(
  self,
  world: any World of State,
  inside: [State],
  here: State,
  blocked: SpecSet<State>,
  best: Int,
) -> Bool {
  every other: Way<State> {
    if is_way_out(world, inside, here, other.moves)
        and avoids(blocked, other.moves)
        and @outlook(world, here, other.moves) is some(outlook) {
      best <= outlook
    }
  }
}

pub spec fn avoids<State: Key + Copy + Owned>(
  blocked: SpecSet<State>,
  moves: [Move<State>],
) -> Bool {
  every move in moves { not blocked.has(move.to) }
}

// The states that someone else is standing on.
pub spec fn others<State: Key + Copy + Owned>(occupied: Set<State>, here: State) -> SpecSet<State> {
  claim every state: State { result.has(state) == (state != here and occupied.has(state)) }

  SpecSet.of(occupied.keys()).without(here)
}

pub spec fn except_goals<State: Key + Copy + Owned>(
  world: any World of State,
  states: SpecSet<State>,
) -> SpecSet<State> {
  claim every state: State {
    result.has(state) == (states.has(state) and not world.is_goal(state))
  }

  states.filter(state => not world.is_goal(state))
}

// Each step is a legal move from where the last one ended, and none enters an occupied state.
pub spec fn are_free_moves<State: Key + Copy + Owned>(
  world: any World of State,
  start: State,
  occupied: Set<State>,
  steps: [Move<State>],
) -> Bool {
  every n, step in steps {
    world.moves(if n == 0 { start } else { steps[n - 1].to }).has(step)
      and not occupied.has(step.to)
  }
}

// The step is the free move to another state with the least cost plus estimate.
pub spec fn Learned.makes_room(
  self,
  world: any World of State,
  here: State,
  occupied: Set<State>,
  step: Move<State>,
) -> Bool {
  @room_distance(world, here, occupied, step) is some(least) and every move in world.moves(here) {
    if @room_distance(world, here, occupied, move) is some(distance) { least <= distance }
  }
}

// A taken goal is one move away, and no move would make room.
pub spec fn Learned.is_boxed_in(
  self,
  world: any World of State,
  here: State,
  occupied: Set<State>,
) -> Bool {
  (any move in world.moves(here) { world.is_goal(move.to) and occupied.has(move.to) })
    and every move in world.moves(here) { @room_distance(world, here, occupied, move) is none }
}

// A move's cost plus the estimate at its end, if it's to another state that's free, and that fits.
pub spec fn Learned.room_distance(
  self,
  world: any World of State,
  here: State,
  occupied: Set<State>,
  move: Move<State>,
) -> Int? {
  if move.to == here or occupied.has(move.to) { return none }
  :about(rest) = @estimate(world, move.to) else return none
  if move.cost + rest <= Int.max_value() { move.cost + rest } else { none }
}

// A list of moves, of any length.
pub spec data Way<State: Key + Copy + Owned> { moves: List<Move<State>> }

// The moves are legal, and stop at the first state that isn't inside.
pub spec fn is_way_out<State: Key + Copy + Owned>(
  world: any World of State,
  inside: [State],
  start: State,
  moves: [Move<State>],
) -> Bool {
  first = moves.first() else return not inside.has(start)
  inside.has(start)
    and world.moves(start).has(first)
    and is_way_out(world, inside, first.to, moves[1..])
}

pub spec fn end_of<State: Key + Copy + Owned>(start: State, moves: [Move<State>]) -> State {
  moves.last()?.to else start
}

// How far a goal looks by these moves: the most, at any state on the way, of the cost to get there
// plus its estimate. It's none if one of them is unreachable.
pub spec fn Learned.outlook(
  self,
  world: any World of State,
  start: State,
  moves: [Move<State>],
) -> Int? {
  :about(distance) = @estimate(world, start) else return none
  first = moves.first() else return distance
  rest = try @outlook(world, first.to, moves[1..])
  max(Int(distance), first.cost + rest)
}

pub spec fn reaches_goal<State: Key + Copy + Owned>(
  world: any World of State,
  start: State,
  route: [Move<State>],
) -> Bool {
  first = route.first() else return world.is_goal(start)
  world.moves(start).has(first) and reaches_goal(world, first.to, route[1..])
}

// When a call that has expanded that many states may fail.
spec fn Learned.is_too_far(self, world: any World of State, here: State, expanded: Int) -> Bool {
  @looks_too_far(world, here) and @may_overflow(world, expanded + 1)
}

// Every route to a goal looks longer than an Int can hold.
pub spec fn Learned.looks_too_far(self, world: any World of State, start: State) -> Bool {
  every way: Way<State> {
    if reaches_goal(world, start, way.moves)
        and @outlook(world, start, way.moves) is some(outlook) {
      outlook > Int.max_value()
    }
  }
}

// That many moves at the dearest cost, plus the highest estimate, wouldn't fit in an Int.
pub spec fn Learned.may_overflow(self, world: any World of State, moves: Int) -> Bool {
  every most: Bounds {
    if @is_within(world, most) { most.sum_of(moves) > Int.max_value() }
  }
}

spec fn Learned.is_within(self, world: any World of State, most: Bounds) -> Bool {
  every state: State {
    (if @estimate(world, state) is :about(distance) { distance <= most.estimate } else { true })
      and every move in world.moves(state) { move.cost <= most.cost }
  }
}

pub spec fn Learned.are_best_moves(
  self,
  world: any World of State,
  start: State,
  steps: [Move<State>],
) -> Bool {
  every n, step in steps {
    @is_best_move(world, if n == 0 { start } else { steps[n - 1].to }, step)
  }
}

// The move is legal, the estimate drops by at least its cost, and no other move looks better.
pub spec fn Learned.is_best_move(
  self,
  world: any World of State,
  from: State,
  move: Move<State>,
) -> Bool {
  :about(whole) = @estimate(world, from) else return false
  :about(rest) = @estimate(world, move.to) else return false
  world.moves(from).has(move) and move.cost + rest <= whole and every other in world.moves(from) {
    if @estimate(world, other.to) is :about(other_rest) {
      move.cost + rest <= other.cost + other_rest
    }
  }
}

// No estimate has fallen, and none has risen past any move's cost plus the estimate where it ends.
pub spec fn Learned.is_correction_of(
  self,
  earlier: Learned<State>,
  world: any World of State,
) -> Bool {
  every state: State { @corrects(earlier, world, state) }
}

pub spec fn Learned.corrects(
  self,
  earlier: Learned<State>,
  world: any World of State,
  state: State,
) -> Bool {
  was = earlier.estimate(world, state)
  now = @estimate(world, state)
  was.is_at_most(now)
    and (now == was or every move in world.moves(state) {
      now.is_at_most_sum(move.cost, @estimate(world, move.to))
    })
}

// The state is raised or set aside, so the next pass to begin covers it.
pub spec fn Learned.holds(self, state: State) -> Bool { @roster.holds(@raised, state) }

// No estimate has fallen.
pub spec fn Learned.is_no_lower_than(
  self,
  earlier: Learned<State>,
  world: any World of State,
) -> Bool {
  every state: State {
    earlier.estimate(world, state).is_at_most(@estimate(world, state))
  }
}

// A table's excess is the most that any estimate is above the true distance.
pub spec fn Learned.adds_no_excess(
  self,
  earlier: Learned<State>,
  world: any World of State,
) -> Bool {
  every excess: Distance {
    if is_high_by_at_most(earlier, world, excess) { is_high_by_at_most(self, world, excess) }
  }
}

// A slice of a pass is only safe if what the pass has seen so far is sound.
pub spec fn Learned.is_as_safe_as(
  self,
  earlier: Learned<State>,
  world: any World of State,
) -> Bool {
  not earlier.has_sound_pass(world) or (@has_sound_pass(world) and @adds_no_excess(earlier, world))
}

pub spec fn Learned.keeps_pass_sound(
  self,
  earlier: Learned<State>,
  world: any World of State,
) -> Bool {
  not earlier.has_sound_pass(world) or @has_sound_pass(world)
}

// What a pass has seen so far makes no goal look farther than this world and this table do.
pub spec fn Learned.has_sound_pass(self, world: any World of State) -> Bool {
  every n, visit in @pass.visits { @is_true_visit(world, n, visit) }
}

// Wherever there's a route to a goal, the estimate is at most its cost plus `excess`.
pub spec fn is_high_by_at_most<State: Key + Copy + Owned>(
  learned: Learned<State>,
  world: any World of State,
  excess: Int,
) -> Bool {
  every start: State {
    every route: List<Move<State>> {
      if reaches_goal(world, start, route) {
        learned.estimate(world, start) is :about(distance) and distance <= cost_of(route) + excess
      }
    }
  }
}

// `is_high_by_at_most` only covers routes that are Lists, which hold at most 2^48 items. A lemma's
// slice could be longer, so one that applies it to the rest of a route has to require this.
pub spec fn fits_in_list<State: Key + Copy + Owned>(route: [Move<State>]) -> Bool {
  route.size <= 1 << 48
}

pub spec fn cost_of<State: Key + Copy + Owned>(route: [Move<State>]) -> Int {
  route.sum(move => move.cost)
}

// In these two, unreachable counts as infinity.
pub spec fn Estimate.is_at_most(self, other: Estimate) -> Bool { @is_at_most_sum(0, other) }

pub spec fn Estimate.is_at_most_sum(self, cost: Int, other: Estimate) -> Bool {
  :about(rest) = other else return true
  self is :about(distance) and distance <= cost + rest
}
