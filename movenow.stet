// Picks an agent's next moves after a fixed amount of lookahead, and raises its remembered distance
// estimates so that it works its way out of dead ends.

pub module

// An agent has to move on every tick.
must not panic
must terminate

part terms
part proofs/table, proofs/ways, proofs/target, proofs/detour, proofs/approach, proofs/revision

import ./learning { Bounds, Corrected }
import ./lookahead { Link, Neighborhood }
import ./pass { Exit, Pass, Visit }
import ./roster { Roster }

// Costs are whole numbers so that sums are exact. Rounding could lift an estimate past the truth.
pub type Cost = Int where it > 0
pub type Distance = Int where it >= 0
pub type Limit = Int where it > 0

pub data Move<State> { to: State, cost: Cost }

// What the user supplies: a map and a goal on it.
pub trait World {
  type State: Key + Copy + Owned

  // The moves that can be made from a state. They may be one-way.
  moves(self, state: Self.State) -> List<Move<Self.State>>

  is_goal(self, state: Self.State) -> Bool

  // A rough guess at the total cost from a state to the nearest goal.
  estimate(self, state: Self.State) -> Distance
}

// How far a state seems to be from a goal, or that it's known to have no route to one.
pub type Estimate = about(Distance) | unreachable

pub fn Estimate.distance(self) -> Distance? {
  if self is :about(known) { known } else { none }
}

// `no_route` is certain, but it's only given once a call can see that there's no way out.
pub type Decision<State> = go(Plan<State>) | at_goal | no_route

// What `decide_around` answers. `wait` means that the only way onward is through an occupied state.
// It isn't a case of Decision, since every match on what `decide` answers would need an arm for it.
pub type DecisionAround<State> = go(Plan<State>) | wait | at_goal | no_route

pub data Plan<State> {
  steps: List<Move<State>>,  // The moves to make now, in order. There's at least one.
  target: State,             // The frontier state or the goal that they lead toward.
  expanded: Size,            // How much of the allowance was used.
}

// What one call of `revise` did.
pub data Revision {
  expanded: Int,    // How many states it expanded.
  has_ended: Bool,  // Whether the pass ended, so that the next call begins another.
}

// Even the best way onward has costs and an estimate that add up to more than an Int can hold.
pub data Overflow {}

Overflow is Shown {
  fn text(self) -> Text {
    "even the best route's costs and estimate add up to more than an Int can hold"
  }
}

// The estimates that have been raised so far. A table belongs to one world and its goal, and has to
// be carried over to another.
pub type Learned<State: Key + Copy + Owned> {
  // A pass numbers the states by their positions, so no entry is ever removed.
  pub readonly raised: Map<State, Estimate>,
  roster: Roster<State> = Roster.new(),
  pass: Pass = Pass.new(),
} where pass.covered <= roster.size(raised)
  claim @roster.numbers_all(@raised)

Learned<State: Key + Copy + Owned> is Equal {
  fn equals(self, other: Learned<State>) -> Bool { @raised == other.raised }
}

// A format such as JSON writes a table as (state, distance) pairs, with none for unreachable.
pub Learned<State: Key + Copy + Owned> is StandIn {
  rejection = "must list each state only once"

  fn stand_in(self) -> List<(State, Distance?)> {
    @raised.map((state, estimate) => (state, estimate.distance()))
  }

  fn from_stand_in(take pairs: List<(State, Distance?)>) -> Learned<State>? {
    var raised = Map<State, Estimate>()
    for (state, distance) in take pairs {
      estimate: Estimate = if distance is some(known) { :about(known) } else { :unreachable }
      if raised.put(state, estimate) is not none { return none }
    }

    Learned { raised }
  }
}

pub fn Learned.new() -> Learned<State> { Learned { raised: Map() } }

// A state's current estimate: 0 at a goal, or else what was learned, or else the world's guess.
pub fn Learned.estimate(self, world: any World of State, state: State) -> Estimate {
  if world.is_goal(state) { return :about(0) }
  @raised.get(state) else :about(world.estimate(state))
}

// Expands at most `allowance` states around `here`, raises the estimates of those that were too
// low, and picks up to `max_steps` moves toward the most promising state at the frontier.
//
// The agent needn't take every step, since the next call can start anywhere.
pub fn Learned.decide(
  edit self,
  world: any World of State,
  here: State,
  allowance: Limit,
  max_steps: Limit = 1,
) -> Decision<State> fails Overflow {
  claim terminates
  claim never panics
  claim lookahead.moves_from.calls.size <= allowance
  claim if succeeds and result is :go(plan) { plan.expanded == lookahead.moves_from.calls.size }
  claim if fails { identical(self, old self) }
  claim if fails { @looks_too_far(world, here) }
  claim if fails { @may_overflow(world, lookahead.moves_from.calls.size + 1) }
  claim @is_correction_of(old self, world)
  claim if (old self).has_sound_pass(world) { @has_sound_pass(world) }
  claim if succeeds { (result is :at_goal) == world.is_goal(here) }
  claim if succeeds {
    (result is :no_route) == (@estimate(world, here) is :unreachable)
  }

  claim if succeeds and result is :go(plan) {
    1 <= plan.steps.size <= max_steps and @are_best_moves(world, here, plan.steps)
  }

  claim if succeeds and result is :go(plan) {
    seen = lookahead.explore(world, old self, here, allowance)
    @heads_for_best_target(old self, world, seen.expanded_states(), here, max_steps, plan)
  }

  if world.is_goal(here) { return :at_goal }
  area = lookahead.explore(world, self, here, allowance)
  corrected = learning.correct(area.nodes, area.links)
  if corrected[0].is_too_far() {
    proof every_route_looks_too_far(world, self, area, corrected)
    fail Overflow {}
  }

  @remember(area, corrected)
  proof learning_corrects(world, old self, self, area, corrected)
  proof visits_stay_true(world, old self, self)

  first = corrected[0].best else return :no_route
  path = learning.best_links(area.links, corrected, max_steps)
  plan = plan_along(area, path, first.target)
  proof plan_heads_for_best_target(
    world,
    old self,
    self,
    area,
    corrected,
    area.expanded_states(),
    path,
    max_steps,
    plan,
  )
  :go(plan)
}

// Picks the plan that `decide` would if the moves into `occupied` states weren't there. `here`
// never counts as occupied, so all the characters can use one set.
//
// Unless that plan's target is a goal, a character whose best way is to an occupied goal walks up
// to it instead. Once it's there it makes room, by one step.
pub fn Learned.decide_around(
  edit self,
  world: any World of State,
  here: State,
  occupied: Set<State>,
  allowance: Limit,
  max_steps: Limit = 1,
) -> DecisionAround<State> fails Overflow {
  claim terminates
  claim never panics
  claim every lookahead.moves_from<State>(_, state) returned _ {
    state == here or not occupied.has(state)
  }

  claim lookahead.moves_from.calls.size <= allowance
  claim if succeeds and result is :go(plan) { plan.expanded == lookahead.moves_from.calls.size }
  claim if fails { identical(self, old self) }
  claim if fails { @looks_too_far(world, here) }
  claim if fails { @may_overflow(world, lookahead.moves_from.calls.size + 1) }
  claim @is_correction_of(old self, world)
  claim if (old self).has_sound_pass(world) { @has_sound_pass(world) }
  claim if succeeds { (result is :at_goal) == world.is_goal(here) }
  claim if succeeds {
    (result is :no_route) == (@estimate(world, here) is :unreachable)
  }

  claim if succeeds and result is :go(plan) {
    1 <= plan.steps.size <= max_steps and are_free_moves(world, here, occupied, plan.steps)
  }

  claim if succeeds and result is :go(plan) and not occupied.has(plan.target) {
    seen = lookahead.explore(world, old self, here, allowance, occupied)
    (old self).takes_best_detour(world, seen.expanded_states(), here, occupied, max_steps, plan)
  }

  claim if succeeds and result is :wait {
    seen = lookahead.explore(world, old self, here, allowance, occupied)
    @has_to_wait(old self, world, seen.expanded_states(), here, occupied)
  }

  claim if succeeds and result is :go(plan) and occupied.has(plan.target) {
    seen = lookahead.explore(world, old self, here, allowance, occupied)
    @walks_up_to_goal(old self, world, seen.expanded_states(), here, occupied, max_steps, plan)
  }

  if world.is_goal(here) { return :at_goal }
  area = lookahead.explore(world, self, here, allowance, occupied)

  // The others will move on, so the table learns from every move. Only the plan goes round them.
  corrected = learning.correct(area.nodes, area.links)
  free = area.free_links(occupied)
  around = learning.correct(area.nodes, free)
  if corrected[0].is_too_far() and around[0].is_too_far() {
    proof every_route_looks_too_far(world, self, area, corrected)
    fail Overflow {}
  }

  @remember(area, corrected)
  proof learning_corrects(world, old self, self, area, corrected)
  proof visits_stay_true(world, old self, self)
  if corrected[0].estimate is :unreachable { return :no_route }

  spec inside = area.expanded_states()
  spec open = Neighborhood { ..area, links: free }
  proof filtering_mirrors(world, old self, area, free, others(occupied, here))
  proof no_way_looks_better(world, old self, open, around, inside, others(occupied, here))
  proof approach_is_right(
    world,
    old self,
    self,
    area,
    corrected,
    around,
    inside,
    occupied,
    max_steps,
  )

  sees_free_goal = around[0].best is some(best) and area.nodes[best.target].kind is :goal
  if not sees_free_goal and approach(area, corrected, occupied, max_steps) is some(decision) {
    return decision
  }

  first = around[0].best else return :wait
  path = learning.best_links(free, around, max_steps)
  plan = plan_along(area, path, first.target)
  proof plan_takes_best_detour(
    world,
    old self,
    open,
    around,
    inside,
    occupied,
    path,
    max_steps,
    plan,
  )
  :go(plan)
}

// The answer for a character whose best way would end at an occupied goal, if the goals were free.
fn approach<State: Key + Copy + Owned>(
  area: Neighborhood<State>,
  corrected: [Corrected],
  occupied: Set<State>,
  max_steps: Limit,
) -> DecisionAround<State>? {
  require area.nodes.size > 0, corrected.size == area.nodes.size
  claim if occupied.is_empty() { result is none }

  // Most calls meet no such goal, and needn't pay for a third correction.
  if not area.has_taken_goal(occupied) { return none }

  links = area.hopeful_links(occupied)
  hopeful = learning.correct(area.nodes, links)
  first = try hopeful[0].best
  if not area.is_taken_goal(first.target, occupied) { return none }

  var path = learning.best_links(links, hopeful, max_steps)
  if path[path.size - 1].to == first.target { _ = path.pop() }

  // Whoever is on the goal may need this state to get off it.
  if path.is_empty() {
    room = learning.make_room(area.free_links(occupied), corrected) else return :wait
    path.push(room)
  }

  :go(plan_along(area, path, first.target))
}

// This is inline so that its indexes are proved from what its callers know.
inline fn plan_along<State: Key + Copy + Owned>(
  area: Neighborhood<State>,
  path: [Link],
  target: Size,
) -> Plan<State> {
  steps = path.map(link => Move<State> { to: area.states.key_at(link.to), cost: link.cost })
  expanded = lookahead.count_expanded(area.nodes)
  Plan { steps, target: area.states.key_at(target), expanded }
}

fn Learned.remember(edit self, area: Neighborhood<State>, corrected: [Corrected]) {
  require corrected.size == area.nodes.size
  claim is_stored(old self, self, area, corrected, area.nodes.size)
  claim identical(@pass, old @pass) and @keeps_numbers(old self)

  for number, node in area.nodes {
    invariant is_stored(old self, self, area, corrected, number)

    estimate = corrected[number].estimate
    if estimate != node.estimate { @raise(area.states.key_at(number), estimate) }
  }
}

fn Learned.raise(edit self, state: State, estimate: Estimate) {
  @raised.set(state, estimate)
  @roster.add(state)
}

// Returns a table for a world that has changed in any way. It has no estimates, but its first pass
// covers all of this table's states.
pub fn Learned.carry_over(self) -> Learned<State> {
  claim result.raised.is_empty() and result.pass.stage() is :over
  claim every state: State { result.holds(state) == @holds(state) }

  Learned { raised: Map(), roster: @roster.carry_over(@raised) }
}

// Does one slice of a pass, which raises the estimates of all the table's states as far as their
// moves justify. It expands at most `allowance` states.
pub fn Learned.revise(edit self, world: any World of State, allowance: Limit) -> Revision {
  claim terminates
  claim never panics
  claim result.expanded == lookahead.moves_from.calls.size and result.expanded <= allowance
  claim @is_no_lower_than(old self, world)
  claim @is_as_safe_as(old self, world)

  if @pass.stage() is :over { @pass.reset(@roster.size(@raised)) }

  var expanded = 0
  for _turn in 0..allowance {
    invariant expanded == lookahead.moves_from.calls.size and expanded <= _turn
    invariant @pass.covered <= @roster.size(@raised)
    invariant @is_no_lower_than(old self, world) and @is_as_safe_as(old self, world)

    match @pass.stage() {
      :preparing => @pass.prepare()
      :visiting => if @visit_next(world) { expanded += 1 }
      :solving => @pass.solve()
      :storing => @store_next(world)
      :over => break
    }
  }

  has_ended = @pass.stage() is :over
  if has_ended {
    @pass.reset(0)
    @roster.drop_set_aside()
  }

  Revision { expanded, has_ended }
}

// Returns whether the state had to be expanded.
fn Learned.visit_next(edit self, world: any World of State) -> Bool {
  require @pass.stage() is :visiting
  claim identical(@raised, old @raised)
  claim if (old self).has_sound_pass(world) { @has_sound_pass(world) }

  state = @roster.state_at(@raised, @pass.visited)
  estimate = @estimate(world, state)
  if estimate is :about(floor) and not world.is_goal(state) {
    exits = lookahead.moves_from(world, state).map(move => @exit_for(world, move))
    @pass.visit(floor, exits)
    return true
  }

  @pass.skip(estimate)
  false
}

fn Learned.exit_for(self, world: any World of State, move: Move<State>) -> Exit {
  if @roster.number_of(@raised, move.to) is some(number) and number < @pass.covered {
    return Exit { cost: move.cost, end: :covered(number) }
  }

  Exit { cost: move.cost, end: :uncovered(@estimate(world, move.to)) }
}

fn Learned.store_next(edit self, world: any World of State) {
  require @pass.stage() is :storing
  claim @is_no_lower_than(old self, world)
  claim @is_as_safe_as(old self, world)

  state = copy @roster.state_at(@raised, @pass.stored)
  revised = @pass.next_result()
  proof result_is_safe(world, old self, old @pass.stored)

  // Since the visit, `decide` may have learned more than the pass did.
  :about(now) = @estimate(world, state) else return
  if revised is :about(distance) and distance <= now { return }
  @raise(state, revised)
  proof visits_stay_true(world, old self, self)
}
