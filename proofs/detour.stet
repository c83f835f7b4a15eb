// Shows that the best choices in a closed-off neighborhood are a best-looking way round the others.
part of movenow

proof fn plan_takes_best_detour<State: Key + Copy + Owned>(
  world: any World of State,
  before: Learned<State>,
  area: Neighborhood<State>,
  around: [Corrected],
  inside: [State],
  occupied: Set<State>,
  path: [Link],
  max_steps: Int,
  plan: Plan<State>,
) {
  require area.nodes.size > 0

  spec here = area.states.key_at(0)
  spec blocked = others(occupied, here)

  require is_solved(world, before, area, around, inside, blocked)
  require world.is_goal(plan.target)
    or before.no_way_beats(world, inside, here, except_goals(world, blocked), best_distance(around))
  require around[0].best is some(first) and plan.target == area.states.key_at(first.target)
  require learning.is_best_path(area.links, around, path), plan.steps.size == path.size
  require every n, link in path {
    plan.steps[n].to == area.states.key_at(link.to) and plan.steps[n].cost == link.cost
  }

  require path.size <= max_steps,
    path.size == max_steps or around[learning.node_before(path, path.size)].best is none

  claim before.takes_best_detour(world, inside, here, occupied, max_steps, plan)
  claim are_free_moves(world, here, occupied, plan.steps)

  chosen_way_leads_out(world, before, area, around, inside, blocked, 0)
  no_way_looks_better(world, before, area, around, inside, blocked)
  path_begins_chosen_way(area, around, path, plan.steps, path.size)
}
