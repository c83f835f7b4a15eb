// Shows that `decide` heads for the best target, by moves that are the best in its new table too.
part of movenow

// What's known once a call has explored, corrected and remembered.
spec fn has_learned<State: Key + Copy + Owned>(
  world: any World of State,
  before: Learned<State>,
  after: Learned<State>,
  area: Neighborhood<State>,
  corrected: [Corrected],
  inside: [State],
) -> Bool {
  is_solved(world, before, area, corrected, inside, SpecSet())
    and after.agrees_with(world, area, corrected)
}

proof fn chosen_moves_are_best<State: Key + Copy + Owned>(
  world: any World of State,
  before: Learned<State>,
  after: Learned<State>,
  area: Neighborhood<State>,
  corrected: [Corrected],
  inside: [State],
  node: Size,
) {
  require has_learned(world, before, after, area, corrected, inside), node < area.nodes.size

  spec start = area.states.key_at(node)
  spec moves = chosen_way(area, corrected, node)

  decreases distance_at(corrected, node)

  claim after.are_best_moves(world, start, moves)

  best = corrected[node].best else return
  link = area.links[best.link]
  chosen_moves_are_best(world, before, after, area, corrected, inside, link.to)
  prove moves[0].to == area.states.key_at(link.to) and moves[0].cost == link.cost
  prove after.is_best_move(world, start, moves[0])
}

proof fn best_plan_is_right<State: Key + Copy + Owned>(
  world: any World of State,
  before: Learned<State>,
  after: Learned<State>,
  area: Neighborhood<State>,
  corrected: [Corrected],
  max_steps: Limit,
) {
  spec inside = area.expanded_states()

  require has_learned(world, before, after, area, corrected, inside), area.nodes.size > 0
  require learning.are_in_range(area.links, corrected)

  spec here = area.states.key_at(0)

  claim if best_plan(area, area.links, corrected, max_steps) returns some(plan) {
    1 <= plan.steps.size <= max_steps
      and after.are_best_moves(world, here, plan.steps)
      and after.heads_for_best_target(before, world, inside, here, max_steps, plan)
  }

  if corrected[0].best is none { return }
  chosen_way_leads_out(world, before, area, corrected, inside, SpecSet(), 0)
  chosen_moves_are_best(world, before, after, area, corrected, inside, 0)
  no_way_looks_better(world, before, area, corrected, inside, SpecSet())
  best_plan_follows_chosen_way(area, corrected, max_steps)
}
