// Shows that the best choices in a closed-off neighborhood are a best-looking way round the others.
// Unlike target.stet, this can't go by the new table, which never gets those choices' estimates.
part of movenow

// What's known once a call has closed off the occupied states, and corrected what's left.
spec fn has_planned<State: Key + Copy + Owned>(
  world: any World of State,
  before: Learned<State>,
  area: Neighborhood<State>,
  around: [Corrected],
  inside: [State],
  occupied: Set<State>,
  onto_goals: Bool,
) -> Bool {
  area.mirrors_around(world, before, occupied, onto_goals)
    and area.has_expanded(inside)
    and learning.is_solution(area.nodes, area.links, around)
}

spec fn is_open<State: Key + Copy + Owned>(
  world: any World of State,
  here: State,
  occupied: Set<State>,
  onto_goals: Bool,
  moves: [Move<State>],
) -> Bool {
  every move in moves {
    move.to == here or lookahead.is_free(world, occupied, move.to, onto_goals)
  }
}

// A neighborhood that has kept just the links into free states has all the free moves.
proof fn filtering_mirrors<State: Key + Copy + Owned>(
  world: any World of State,
  before: Learned<State>,
  area: Neighborhood<State>,
  links: List<Link>,
  occupied: Set<State>,
  onto_goals: Bool,
) {
  require area.mirrors(world, before), lookahead.are_linked(area.nodes, links)
  require every link in links { area.links.has(link) }
  require every link in area.links {
    links.has(link)
      == (link.to == 0
        or lookahead.is_free(world, occupied, area.states.key_at(link.to), onto_goals))
  }

  claim Neighborhood { ..area, links }.mirrors_around(world, before, occupied, onto_goals)

  open = Neighborhood { ..area, links }
  prove every n, node in area.nodes {
    if node.kind is :expanded { open.has_free_moves_of(world, occupied, onto_goals, n) }
  } by {
    prove every move in world.moves(area.states.key_at(n)) {
      if move.to == area.states.key_at(0)
          or lookahead.is_free(world, occupied, move.to, onto_goals) {
        any link in links { open.is_link_for(link, n, move) }
      }
    } by {
      found = area.links.first_where(link => area.is_link_for(link, n, move)) else never
      prove links.has(found) and open.is_link_for(found, n, move)
    }
  }
}

proof fn chosen_way_is_free<State: Key + Copy + Owned>(
  world: any World of State,
  before: Learned<State>,
  area: Neighborhood<State>,
  around: [Corrected],
  inside: [State],
  occupied: Set<State>,
  onto_goals: Bool,
  node: Size,
) {
  require has_planned(world, before, area, around, inside, occupied, onto_goals),
    node < area.nodes.size
  require around[node].estimate is :about(_)
  require area.nodes[node].kind is not :expanded or around[node].best is not none

  // Each choice leads downhill, so the way can't come back to the start, which may be in the set.
  require distance_at(around, node) <= distance_at(around, 0)

  spec start = area.states.key_at(node)
  spec moves = chosen_way(area, around, node)

  decreases distance_at(around, node)

  claim is_way_out(world, inside, start, moves)
  claim end_of(start, moves) == area.states.key_at(learning.target_of(around, node))
  claim every n, move in moves {
    world.moves(if n == 0 { start } else { moves[n - 1].to }).has(move)
      and lookahead.is_free(world, occupied, move.to, onto_goals)
  }

  claim before.outlook(world, start, moves) == distance_at(around, node)

  best = around[node].best else return
  link = area.links[best.link]
  chosen_way_is_free(world, before, area, around, inside, occupied, onto_goals, link.to)
  prove moves[0].to == area.states.key_at(link.to) and moves[0].cost == link.cost
  prove world.moves(start).has(moves[0])
    and lookahead.is_free(world, occupied, moves[0].to, onto_goals)
}

proof fn no_detour_looks_better<State: Key + Copy + Owned>(
  world: any World of State,
  before: Learned<State>,
  area: Neighborhood<State>,
  around: [Corrected],
  inside: [State],
  occupied: Set<State>,
  onto_goals: Bool,
) {
  require has_planned(world, before, area, around, inside, occupied, onto_goals)
  require area.nodes.size > 0, area.nodes[0].kind is :expanded

  spec here = area.states.key_at(0)
  spec best = if around[0].best is none { Int.max_value() + 1 } else { distance_at(around, 0) }

  claim before.no_detour_beats(world, inside, here, occupied, best)
  claim if onto_goals {
    before.no_hopeful_way_beats(world, inside, here, occupied, best)
  }

  prove every other: Way<State> {
    if is_way_out(world, inside, here, other.moves)
        and is_open(world, here, occupied, onto_goals, other.moves)
        and before.outlook(world, here, other.moves) is some(outlook) {
      best <= outlook
    }
  } by {
    detour_is_found(world, before, area, around, inside, occupied, onto_goals, 0, other.moves)
  }
}

// By induction, from where the detour leaves the expanded states back to its start.
proof fn detour_is_found<State: Key + Copy + Owned>(
  world: any World of State,
  before: Learned<State>,
  area: Neighborhood<State>,
  around: [Corrected],
  inside: [State],
  occupied: Set<State>,
  onto_goals: Bool,
  node: Size,
  moves: [Move<State>],
) {
  require has_planned(world, before, area, around, inside, occupied, onto_goals),
    node < area.nodes.size
  require is_way_out(world, inside, area.states.key_at(node), moves)
  require is_open(world, area.states.key_at(0), occupied, onto_goals, moves)
  claim if before.outlook(world, area.states.key_at(node), moves) is some(outlook) {
    around[node].estimate is :about(best)
      and best <= outlook
      and (area.nodes[node].kind is not :expanded
        or around[node].best is not none
        or outlook > Int.max_value())
  }

  first = moves.first() else return
  link = area.links.first_where(
    link => link.from == node
      and link.to < area.states.size
      and link.cost == first.cost
      and area.states.key_at(link.to) == first.to
  ) else never
  detour_is_found(world, before, area, around, inside, occupied, onto_goals, link.to, moves[1..])
}

proof fn plan_takes_best_detour<State: Key + Copy + Owned>(
  world: any World of State,
  before: Learned<State>,
  area: Neighborhood<State>,
  around: [Corrected],
  inside: [State],
  occupied: Set<State>,
  path: [Link],
  max_steps: Int,
  plan: Plan<State>,
) {
  require has_planned(world, before, area, around, inside, occupied, onto_goals: false),
    area.nodes.size > 0

  spec here = area.states.key_at(0)

  require before.no_detour_beats(world, inside, here, occupied, distance_at(around, 0))
  require around[0].best is some(first) and plan.target == area.states.key_at(first.target)
  require learning.is_best_path(area.links, around, path), plan.steps.size == path.size
  require every n, link in path {
    plan.steps[n].to == area.states.key_at(link.to) and plan.steps[n].cost == link.cost
  }

  require path.size <= max_steps,
    path.size == max_steps or around[learning.node_before(path, path.size)].best is none

  claim before.takes_best_detour(world, inside, here, occupied, max_steps, plan)
  claim are_free_moves(world, here, occupied, plan.steps)
  claim if before.no_hopeful_way_beats(world, inside, here, occupied, distance_at(around, 0)) {
    before.beats_taken_goals(world, inside, here, occupied, plan.target)
  }

  chosen_way_is_free(world, before, area, around, inside, occupied, onto_goals: false, 0)
  path_begins_chosen_way(area, around, path, plan.steps, path.size)
}
