// Shows that the best choices in a closed-off neighborhood are a best-looking way round the others.
// Unlike target.stet, this can't go by the new table, which never gets those choices' estimates.
part of movenow

// What's known once a call has closed off the occupied states, and corrected what's left.
spec fn has_planned<State: Key + Copy + Owned>(
  world: any World of State,
  before: Learned<State>,
  area: Neighborhood<State>,
  around: [Corrected],
  inside: [State],
  occupied: Set<State>,
) -> Bool {
  area.mirrors_around(world, before, occupied)
    and area.has_expanded(inside)
    and learning.is_solution(area.nodes, area.links, around)
}

proof fn chosen_way_is_free<State: Key + Copy + Owned>(
  world: any World of State,
  before: Learned<State>,
  area: Neighborhood<State>,
  around: [Corrected],
  inside: [State],
  occupied: Set<State>,
  node: Size,
) {
  require has_planned(world, before, area, around, inside, occupied), node < area.nodes.size
  require around[node].estimate is :about(_)
  require area.nodes[node].kind is not :expanded or around[node].best is not none

  // Each choice leads downhill, so the way can't come back to the start, which may be in the set.
  require distance_at(around, node) <= distance_at(around, 0)

  spec start = area.states.key_at(node)
  spec moves = chosen_way(area, around, node)

  decreases distance_at(around, node)

  claim is_way_out(world, inside, start, moves)
  claim end_of(start, moves) == area.states.key_at(learning.target_of(around, node))
  claim are_free_moves(world, start, occupied, moves)
  claim before.outlook(world, start, moves) == distance_at(around, node)

  best = around[node].best else return
  link = area.links[best.link]
  chosen_way_is_free(world, before, area, around, inside, occupied, link.to)
  prove moves[0].to == area.states.key_at(link.to) and moves[0].cost == link.cost
  prove world.moves(start).has(moves[0]) and not occupied.has(moves[0].to)
}

proof fn no_detour_looks_better<State: Key + Copy + Owned>(
  world: any World of State,
  before: Learned<State>,
  area: Neighborhood<State>,
  around: [Corrected],
  inside: [State],
  occupied: Set<State>,
) {
  require has_planned(world, before, area, around, inside, occupied)
  require area.nodes.size > 0, area.nodes[0].kind is :expanded

  spec here = area.states.key_at(0)
  spec best = if around[0].best is none { Int.max_value() + 1 } else { distance_at(around, 0) }

  claim before.no_detour_beats(world, inside, here, occupied, best)

  prove every other: Way<State> {
    if is_way_out(world, inside, here, other.moves)
        and meets_nobody(here, occupied, other.moves)
        and before.outlook(world, here, other.moves) is some(outlook) {
      best <= outlook
    }
  } by {
    detour_is_found(world, before, area, around, inside, occupied, 0, other.moves)
  }
}

// By induction, from where the detour leaves the expanded states back to its start.
proof fn detour_is_found<State: Key + Copy + Owned>(
  world: any World of State,
  before: Learned<State>,
  area: Neighborhood<State>,
  around: [Corrected],
  inside: [State],
  occupied: Set<State>,
  node: Size,
  moves: [Move<State>],
) {
  require has_planned(world, before, area, around, inside, occupied), node < area.nodes.size
  require is_way_out(world, inside, area.states.key_at(node), moves)
  require meets_nobody(area.states.key_at(0), occupied, moves)
  claim if before.outlook(world, area.states.key_at(node), moves) is some(outlook) {
    around[node].estimate is :about(best)
      and best <= outlook
      and (area.nodes[node].kind is not :expanded
        or around[node].best is not none
        or outlook > Int.max_value())
  }

  first = moves.first() else return
  link = area.links.first_where(
    link => link.from == node
      and link.to < area.states.size
      and link.cost == first.cost
      and area.states.key_at(link.to) == first.to
  ) else never
  detour_is_found(world, before, area, around, inside, occupied, link.to, moves[1..])
}

proof fn plan_takes_best_detour<State: Key + Copy + Owned>(
  world: any World of State,
  before: Learned<State>,
  area: Neighborhood<State>,
  around: [Corrected],
  inside: [State],
  occupied: Set<State>,
  path: [Link],
  max_steps: Int,
  plan: Plan<State>,
) {
  require has_planned(world, before, area, around, inside, occupied), area.nodes.size > 0

  spec here = area.states.key_at(0)

  require before.no_detour_beats(world, inside, here, occupied, distance_at(around, 0))
  require around[0].best is some(first) and plan.target == area.states.key_at(first.target)
  require learning.is_best_path(area.links, around, path), plan.steps.size == path.size
  require every n, link in path {
    plan.steps[n].to == area.states.key_at(link.to) and plan.steps[n].cost == link.cost
  }

  require path.size <= max_steps,
    path.size == max_steps or around[learning.node_before(path, path.size)].best is none

  claim before.takes_best_detour(world, inside, here, occupied, max_steps, plan)
  claim are_free_moves(world, here, occupied, plan.steps)

  chosen_way_is_free(world, before, area, around, inside, occupied, 0)
  path_begins_chosen_way(area, around, path, plan.steps, path.size)
}
