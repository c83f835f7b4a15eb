// Carries what's proved about a numbered pass over to the world's own states.
part of movenow

spec fn Learned.held_count(self) -> Int { @roster.size(@raised) }

spec fn Learned.held_at(self, number: Size) -> read State {
  require number < @held_count()

  @roster.state_at(@raised, number)
}

spec fn Learned.is_true_visit(self, world: any World of State, n: Int, visit: Visit) -> Bool {
  if not 0 <= n < @held_count() { return false }
  state = @held_at(n)
  visit.estimate.is_at_most(@estimate(world, state))
    and (not visit.is_expanded
      or (not world.is_goal(state) and every move in world.moves(state) {
        any exit in visit.exits { @stands_for(world, exit, move) }
      }))
}

// The exit looks no worse than the move does.
spec fn Learned.stands_for(self, world: any World of State, exit: Exit, move: Move<State>) -> Bool {
  exit.cost <= move.cost and match exit.end {
    :covered(to) => to < @pass.covered and to < @held_count() and @held_at(to) == move.to
    :uncovered(estimate) => estimate.is_at_most(@estimate(world, move.to))
  }
}

spec fn Learned.keeps_numbers(self, earlier: Learned<State>) -> Bool {
  @held_count() >= earlier.held_count()
    and every n in 0..earlier.held_count() { @held_at(n) == earlier.held_at(n) }
}

proof fn visits_stay_true<State: Key + Copy + Owned>(
  world: any World of State,
  before: Learned<State>,
  after: Learned<State>,
) {
  require after.keeps_numbers(before), after.is_no_lower_than(before, world)
  require after.pass.covered == before.pass.covered, after.pass.visits == before.pass.visits
  claim after.keeps_pass_sound(before, world)
}

proof fn result_is_safe<State: Key + Copy + Owned>(
  world: any World of State,
  learned: Learned<State>,
  number: Size,
) {
  require learned.pass.is_solved(), number < learned.pass.covered
  claim every excess: Distance {
    every route: List<Move<State>> { allows_route(world, learned, excess, number, route) }
  } by {
    result_along_route(world, learned, excess, number, route)
  }
}

spec fn allows_route<State: Key + Copy + Owned>(
  world: any World of State,
  learned: Learned<State>,
  excess: Int,
  number: Size,
  route: [Move<State>],
) -> Bool {
  not (number < learned.held_count()
      and learned.has_sound_pass(world)
      and is_high_by_at_most(learned, world, excess)
      and reaches_goal(world, learned.held_at(number), route))
    or (learned.pass.result_for(number) is :about(distance) and distance <= cost_of(route) + excess)
}

// By induction, from where the route leaves the covered states back to its start.
proof fn result_along_route<State: Key + Copy + Owned>(
  world: any World of State,
  learned: Learned<State>,
  excess: Distance,
  number: Size,
  route: [Move<State>],
) {
  require learned.pass.is_solved(), number < learned.pass.covered, fits_in_list(route)
  claim allows_route(world, learned, excess, number, route)

  first = route.first() else return
  if learned.roster.number_of(learned.raised, first.to) is some(next)
      and next < learned.pass.covered {
    result_along_route(world, learned, excess, next, route[1..])
  }
}
