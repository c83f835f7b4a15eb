// Picks an agent's next moves after a fixed amount of lookahead, and raises its remembered distance
// estimates so that it works its way out of dead ends.

pub module

// An agent has to move on every tick.
must not panic
must terminate

part terms
part proofs/table, proofs/ways, proofs/target, proofs/around, proofs/revision

import ./learning { Bounds, Corrected }
import ./lookahead { Link, Neighborhood, moves_from }
import ./pass { Exit, Pass, Visit }
import ./planning { best_plan, plan_around }
import ./roster { Roster }

// Costs are whole numbers so that sums are exact. Rounding could lift an estimate past the truth.
pub type Cost = Int where it > 0
pub type Distance = Int where it >= 0
pub type Limit = Int where it > 0

pub data Move<State> { to: State, cost: Cost }

// What the user supplies: a map and a goal on it.
pub trait World {
  type State: Key + Copy + Owned

  // The moves that can be made from a state. They may be one-way.
  moves(self, state: Self.State) -> List<Move<Self.State>>

  is_goal(self, state: Self.State) -> Bool

  // A rough guess at the total cost from a state to the nearest goal.
  estimate(self, state: Self.State) -> Distance
}

// How far a state seems to be from a goal, or that it's known to have no route to one.
pub type Estimate = about(Distance) | unreachable

pub fn Estimate.distance(self) -> Distance? {
  if self is :about(known) { known } else { none }
}

// `no_route` is certain, but it's only given once a call can see that there's no way out.
pub type Decision<State> = go(Plan<State>) | at_goal | no_route

// What `decide_around` answers. `wait` means that there's a way onward, but no step to take now.
// Every way may be through an occupied state, or the free ones may be too long for an Int, or the
// character may be beside a taken goal with no move to make room by.
//
// `wait` isn't a case of Decision, since every match on what `decide` answers would need it.
pub type DecisionAround<State> = go(Plan<State>) | wait | at_goal | no_route

pub data Plan<State> {
  // The moves to make now, in order. There's at least one.
  steps: List<Move<State>>,

  // The frontier state or the goal that the agent is heading for. The steps lead toward it, except
  // that a step which makes room beside a taken goal may lead away.
  target: State,

  // How much of the allowance was used.
  expanded: Size,
}

// What one call of `revise` did.
pub data Revision {
  expanded: Int,    // How many states it expanded.
  has_ended: Bool,  // Whether the pass ended, so that the next call begins another.
}

// Even the best way onward has costs and an estimate that add up to more than an Int can hold.
pub data Overflow {}

Overflow is Shown {
  fn text(self) -> Text {
    "even the best route's costs and estimate add up to more than an Int can hold"
  }
}

// The estimates that have been raised so far. A table belongs to one world and its goal, and has to
// be carried over to another.
pub type Learned<State: Key + Copy + Owned> {
  // A pass numbers the states by their positions, so no entry is ever removed.
  pub readonly raised: Map<State, Estimate>,
  roster: Roster<State> = Roster.new(),
  pass: Pass = Pass.new(),
} where pass.covered <= roster.size(raised)
  claim @roster.numbers_all(@raised)

Learned<State: Key + Copy + Owned> is Equal {
  fn equals(self, other: Learned<State>) -> Bool { @raised == other.raised }
}

// A format such as JSON writes a table as (state, distance) pairs, with none for unreachable.
pub Learned<State: Key + Copy + Owned> is StandIn {
  rejection = "must list each state only once"

  fn stand_in(self) -> List<(State, Distance?)> {
    @raised.map((state, estimate) => (state, estimate.distance()))
  }

  fn from_stand_in(take pairs: List<(State, Distance?)>) -> Learned<State>? {
    var raised = Map<State, Estimate>()
    for (state, distance) in take pairs {
      estimate: Estimate = if distance is some(known) { :about(known) } else { :unreachable }
      if raised.put(state, estimate) is not none { return none }
    }

    Learned { raised }
  }
}

pub fn Learned.new() -> Learned<State> { Learned { raised: Map() } }

// A state's current estimate: 0 at a goal, or else what was learned, or else the world's guess.
pub fn Learned.estimate(self, world: any World of State, state: State) -> Estimate {
  if world.is_goal(state) { return :about(0) }
  @raised.get(state) else :about(world.estimate(state))
}

// Expands at most `allowance` states around `here`, raises the estimates of those that were too
// low, and picks up to `max_steps` moves toward the most promising state at the frontier.
//
// The agent needn't take every step, since the next call can start anywhere.
pub fn Learned.decide(
  edit self,
  world: any World of State,
  here: State,
  allowance: Limit,
  max_steps: Limit = 1,
) -> Decision<State> fails Overflow {
  claim terminates
  claim never panics
  claim moves_from.calls.size <= allowance
  claim if succeeds and result is :go(plan) { plan.expanded == moves_from.calls.size }
  claim if fails {
    identical(self, old self) and @is_too_far(world, here, moves_from.calls.size)
  }

  claim @is_correction_of(old self, world) and @keeps_pass_sound(old self, world)
  claim if succeeds {
    @is_right_alone(old self, world, here, allowance, max_steps, result)
  }

  if world.is_goal(here) { return :at_goal }
  area = lookahead.explore(world, self, here, allowance)
  corrected = learning.correct(area.nodes, area.links)
  if corrected[0].is_too_far() {
    proof every_route_looks_too_far(world, self, area, corrected)
    fail Overflow {}
  }

  @remember(area, corrected)
  proof learning_corrects(world, old self, self, area, corrected)
  proof best_plan_is_right(world, old self, self, area, corrected, max_steps)

  plan = best_plan(area, area.links, corrected, max_steps) else return :no_route
  :go(plan)
}

// Picks the plan that `decide` would if the moves into `occupied` states weren't there. `here`
// never counts as occupied, so all the characters can use one set.
//
// Unless that plan's target is a goal, a character whose best way is to an occupied goal walks up
// to it instead. Once it's there it makes room, by one step.
pub fn Learned.decide_around(
  edit self,
  world: any World of State,
  here: State,
  occupied: Set<State>,
  allowance: Limit,
  max_steps: Limit = 1,
) -> DecisionAround<State> fails Overflow {
  claim terminates
  claim never panics
  claim every moves_from<State>(_, state) returned _ { state == here or not occupied.has(state) }
  claim moves_from.calls.size <= allowance
  claim if succeeds and result is :go(plan) { plan.expanded == moves_from.calls.size }
  claim if fails {
    identical(self, old self) and @is_too_far(world, here, moves_from.calls.size)
  }

  claim @is_correction_of(old self, world) and @keeps_pass_sound(old self, world)
  claim if succeeds {
    @is_right_around(old self, world, here, occupied, allowance, max_steps, result)
  }

  if world.is_goal(here) { return :at_goal }
  area = lookahead.explore(world, self, here, allowance, occupied)

  // The others will move on, so the table learns from every move. Only the plan goes round them.
  for_table = learning.correct(area.nodes, area.links)
  free = area.free_links(occupied)
  for_detour = learning.correct(area.nodes, free)
  if for_table[0].is_too_far() and for_detour[0].is_too_far() {
    proof every_route_looks_too_far(world, self, area, for_table)
    fail Overflow {}
  }

  @remember(area, for_table)
  proof learning_corrects(world, old self, self, area, for_table)
  if for_table[0].estimate is :unreachable { return :no_route }

  proof answer_is_right(world, old self, self, area, for_detour, for_table, occupied, max_steps)
  plan = plan_around(area, free, for_detour, for_table, occupied, max_steps) else return :wait
  :go(plan)
}

fn Learned.remember(edit self, area: Neighborhood<State>, corrected: [Corrected]) {
  require corrected.size == area.nodes.size
  claim is_stored(old self, self, area, corrected, area.nodes.size)
  claim identical(@pass, old @pass) and @keeps_numbers(old self)

  for number, node in area.nodes {
    // The table has the changed estimates of the nodes so far.
    invariant is_stored(old self, self, area, corrected, number)

    estimate = corrected[number].estimate
    if estimate != node.estimate { @raise(area.states.key_at(number), estimate) }
  }
}

fn Learned.raise(edit self, state: State, estimate: Estimate) {
  @raised.set(state, estimate)
  @roster.add(state)
}

// Returns a table for a world that has changed in any way. It has no estimates, but its first pass
// covers all of this table's states.
pub fn Learned.carry_over(self) -> Learned<State> {
  claim result.raised.is_empty() and result.pass.stage() is :over
  claim every state: State { result.holds(state) == @holds(state) }

  Learned { raised: Map(), roster: @roster.carry_over(@raised) }
}

// Does one slice of a pass, which raises the estimates of all the table's states as far as their
// moves justify. It expands at most `allowance` states.
pub fn Learned.revise(edit self, world: any World of State, allowance: Limit) -> Revision {
  claim terminates
  claim never panics
  claim result.expanded == moves_from.calls.size and result.expanded <= allowance
  claim @is_no_lower_than(old self, world)
  claim @is_as_safe_as(old self, world)

  if @pass.stage() is :over { @pass.reset(@roster.size(@raised)) }

  var expanded = 0
  for _turn in 0..allowance {
    invariant expanded == moves_from.calls.size and expanded <= _turn
    invariant @pass.covered <= @roster.size(@raised)
    invariant @is_no_lower_than(old self, world) and @is_as_safe_as(old self, world)

    match @pass.stage() {
      :preparing => @pass.prepare()
      :visiting => if @visit_next(world) { expanded += 1 }
      :solving => @pass.solve()
      :storing => @store_next(world)
      :over => break
    }
  }

  has_ended = @pass.stage() is :over
  if has_ended {
    @pass.reset(0)
    @roster.drop_set_aside()
  }

  Revision { expanded, has_ended }
}

// Returns whether the state had to be expanded.
fn Learned.visit_next(edit self, world: any World of State) -> Bool {
  require @pass.stage() is :visiting
  claim identical(@raised, old @raised)
  claim @keeps_pass_sound(old self, world)

  state = @roster.state_at(@raised, @pass.visited)
  estimate = @estimate(world, state)
  if estimate is :about(floor) and not world.is_goal(state) {
    exits = moves_from(world, state).map(move => @exit_for(world, move))
    @pass.visit(floor, exits)
    return true
  }

  @pass.skip(estimate)
  false
}

fn Learned.exit_for(self, world: any World of State, move: Move<State>) -> Exit {
  claim @stands_for(world, result, move)

  if @roster.number_of(@raised, move.to) is some(number) and number < @pass.covered {
    return Exit { cost: move.cost, end: :covered(number) }
  }

  Exit { cost: move.cost, end: :uncovered(@estimate(world, move.to)) }
}

fn Learned.store_next(edit self, world: any World of State) {
  require @pass.stage() is :storing
  claim @is_no_lower_than(old self, world)
  claim @is_as_safe_as(old self, world)

  state = copy @roster.state_at(@raised, @pass.stored)
  revised = @pass.next_result()
  proof result_is_safe(world, old self, old @pass.stored)

  // Since the visit, `decide` may have learned more than the pass did.
  :about(now) = @estimate(world, state) else return
  if revised is :about(distance) and distance <= now { return }
  @raise(state, revised)
  proof visits_stay_true(world, old self, self)
}
