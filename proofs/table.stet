// Carries what's proved about a numbered neighborhood over to the world's own states.
part of movenow

// The table has gained the changed estimates of the first `count` nodes, and nothing else.
spec fn is_stored<State: Key + Copy + Owned>(
  before: Learned<State>,
  after: Learned<State>,
  area: Neighborhood<State>,
  corrected: [Corrected],
  count: Int,
) -> Bool {
  every state: State {
    if area.states.position(state) is some(n)
        and n < count
        and corrected[n].estimate != area.nodes[n].estimate {
      after.raised.get(state) == corrected[n].estimate
    } else {
      after.raised.get(state) == before.raised.get(state)
    }
  }
}

spec fn Learned.agrees_with(
  self,
  world: any World of State,
  area: Neighborhood<State>,
  corrected: [Corrected],
) -> Bool {
  every n in 0..area.nodes.size {
    @estimate(world, area.states.key_at(n)) == corrected[n].estimate
  }
}

proof fn learning_corrects<State: Key + Copy + Owned>(
  world: any World of State,
  before: Learned<State>,
  after: Learned<State>,
  area: Neighborhood<State>,
  corrected: [Corrected],
) {
  require area.mirrors(world, before), learning.is_solution(area.nodes, area.links, corrected)
  require is_stored(before, after, area, corrected, area.nodes.size)
  require after.agrees_with(world, area, corrected)
  require identical(after.pass, before.pass), after.keeps_numbers(before)
  claim after.is_correction_of(before, world)
  claim after.keeps_pass_sound(before, world) by { visits_stay_true(world, before, after) }
}
