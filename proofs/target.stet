// Shows that `decide` heads for the best target, by moves that are the best in its new table too.
part of movenow

// What's known once a call has explored, corrected and remembered.
spec fn has_learned<State: Key + Copy + Owned>(
  world: any World of State,
  before: Learned<State>,
  after: Learned<State>,
  area: Neighborhood<State>,
  corrected: [Corrected],
  inside: [State],
) -> Bool {
  is_solved(world, before, area, corrected, inside, SpecSet())
    and after.agrees_with(world, area, corrected)
}

proof fn chosen_moves_are_best<State: Key + Copy + Owned>(
  world: any World of State,
  before: Learned<State>,
  after: Learned<State>,
  area: Neighborhood<State>,
  corrected: [Corrected],
  inside: [State],
  node: Size,
) {
  require has_learned(world, before, after, area, corrected, inside), node < area.nodes.size

  spec start = area.states.key_at(node)
  spec moves = chosen_way(area, corrected, node)

  decreases distance_at(corrected, node)

  claim after.are_best_moves(world, start, moves)

  best = corrected[node].best else return
  link = area.links[best.link]
  chosen_moves_are_best(world, before, after, area, corrected, inside, link.to)
  prove moves[0].to == area.states.key_at(link.to) and moves[0].cost == link.cost
  prove after.is_best_move(world, start, moves[0])
}

proof fn plan_heads_for_best_target<State: Key + Copy + Owned>(
  world: any World of State,
  before: Learned<State>,
  after: Learned<State>,
  area: Neighborhood<State>,
  corrected: [Corrected],
  inside: [State],
  path: [lookahead.Link],
  max_steps: Int,
  plan: Plan<State>,
) {
  require has_learned(world, before, after, area, corrected, inside), area.nodes.size > 0
  require corrected[0].best is some(first) and plan.target == area.states.key_at(first.target)
  require learning.is_best_path(area.links, corrected, path), plan.steps.size == path.size
  require every n, link in path {
    plan.steps[n].to == area.states.key_at(link.to) and plan.steps[n].cost == link.cost
  }

  require path.size <= max_steps,
    path.size == max_steps or corrected[learning.node_before(path, path.size)].best is none
  claim after.heads_for_best_target(before, world, inside, area.states.key_at(0), max_steps, plan)

  chosen_way_leads_out(world, before, area, corrected, inside, SpecSet(), 0)
  chosen_moves_are_best(world, before, after, area, corrected, inside, 0)
  no_way_looks_better(world, before, area, corrected, inside, SpecSet())
  path_begins_chosen_way(area, corrected, path, plan.steps, path.size)
}
