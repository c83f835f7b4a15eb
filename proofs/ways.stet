// Shows that a correction's best choices make a best-looking way out. That's so whichever states
// are blocked, if the correction was given just the links that avoid them.
part of movenow

// The neighborhood has just the moves that avoid the blocked states, and has been corrected.
spec fn is_solved<State: Key + Copy + Owned>(
  world: any World of State,
  before: Learned<State>,
  area: Neighborhood<State>,
  corrected: [Corrected],
  inside: [State],
  blocked: SpecSet<State>,
) -> Bool {
  area.mirrors_around(world, before, blocked)
    and area.has_expanded(inside)
    and learning.is_solution(area.nodes, area.links, corrected)
}

spec fn distance_at(corrected: [Corrected], node: Int) -> Int {
  if corrected.get(node)?.estimate is some(:about(distance)) { distance } else { 0 }
}

// How long the best way out looks, or more than any Int if there's none that fits.
spec fn best_distance(corrected: [Corrected]) -> Int {
  if corrected.get(0)?.best is none { Int.max_value() + 1 } else { distance_at(corrected, 0) }
}

// The moves of the best choices from a node, all the way to the edge.
spec fn chosen_way<State: Key + Copy + Owned>(
  area: Neighborhood<State>,
  corrected: [Corrected],
  node: Int,
) -> [Move<State>] {
  decreases distance_at(corrected, node)

  best = corrected.get(node)?.best else return []
  link = area.links.get(best.link) else return []
  if distance_at(corrected, link.to) >= distance_at(corrected, node) { return [] }
  [Move<State> { to: area.states.key_at(link.to), cost: link.cost }]
    + chosen_way(area, corrected, link.to)
}

// A neighborhood that has kept just the links that avoid the blocked states has all such moves.
proof fn filtering_mirrors<State: Key + Copy + Owned>(
  world: any World of State,
  before: Learned<State>,
  area: Neighborhood<State>,
  links: List<Link>,
  blocked: SpecSet<State>,
) {
  require area.mirrors(world, before), lookahead.are_linked(area.nodes, links)
  require every link in links { area.links.has(link) }
  require every link in area.links {
    links.has(link) == not blocked.has(area.states.key_at(link.to))
  }

  claim Neighborhood { ..area, links }.mirrors_around(world, before, blocked)

  open = Neighborhood { ..area, links }
  prove every n, node in area.nodes {
    if node.kind is :expanded { open.has_free_moves_of(world, blocked, n) }
  } by {
    prove every move in world.moves(area.states.key_at(n)) {
      if not blocked.has(move.to) {
        any link in links { open.is_link_for(link, n, move) }
      }
    } by {
      found = area.links.first_where(link => area.is_link_for(link, n, move)) else never
      prove links.has(found) and open.is_link_for(found, n, move)
    }
  }
}

// By induction, from the neighborhood's edge back to the node.
proof fn chosen_way_leads_out<State: Key + Copy + Owned>(
  world: any World of State,
  before: Learned<State>,
  area: Neighborhood<State>,
  corrected: [Corrected],
  inside: [State],
  blocked: SpecSet<State>,
  node: Size,
) {
  require is_solved(world, before, area, corrected, inside, blocked), node < area.nodes.size
  require corrected[node].estimate is :about(_)
  require area.nodes[node].kind is not :expanded or corrected[node].best is not none

  // Each choice leads downhill, so the way can't come back to the start, which may be occupied.
  require distance_at(corrected, node) <= distance_at(corrected, 0)

  spec start = area.states.key_at(node)
  spec moves = chosen_way(area, corrected, node)

  decreases distance_at(corrected, node)

  claim is_way_out(world, inside, start, moves)
  claim end_of(start, moves) == area.states.key_at(learning.target_of(corrected, node))
  claim every n, move in moves {
    world.moves(if n == 0 { start } else { moves[n - 1].to }).has(move)
      and not blocked.has(move.to)
      and move.to != area.states.key_at(0)
  }

  claim before.outlook(world, start, moves) == distance_at(corrected, node)

  best = corrected[node].best else return
  link = area.links[best.link]
  chosen_way_leads_out(world, before, area, corrected, inside, blocked, link.to)
  prove moves[0].to == area.states.key_at(link.to) and moves[0].cost == link.cost
}

// The correction does at least as well as any moves that leave the expanded states, whether they
// stop there or go on to a goal. By induction, from where they leave back to their start.
proof fn way_is_found<State: Key + Copy + Owned>(
  world: any World of State,
  before: Learned<State>,
  area: Neighborhood<State>,
  corrected: [Corrected],
  inside: [State],
  blocked: SpecSet<State>,
  node: Size,
  moves: [Move<State>],
) {
  require is_solved(world, before, area, corrected, inside, blocked), node < area.nodes.size

  spec start = area.states.key_at(node)

  require is_way_out(world, inside, start, moves) or reaches_goal(world, start, moves)
  require avoids(blocked, moves)

  claim if before.outlook(world, start, moves) is some(outlook) {
    corrected[node].estimate is :about(best)
      and best <= outlook
      and (area.nodes[node].kind is not :expanded
        or corrected[node].best is not none
        or outlook > Int.max_value())
  }

  if area.nodes[node].kind is not :expanded { return }
  first = moves.first() else return
  link = area.links.first_where(link => area.is_link_for(link, node, first)) else never
  way_is_found(world, before, area, corrected, inside, blocked, link.to, moves[1..])
}

proof fn no_way_looks_better<State: Key + Copy + Owned>(
  world: any World of State,
  before: Learned<State>,
  area: Neighborhood<State>,
  corrected: [Corrected],
  inside: [State],
  blocked: SpecSet<State>,
) {
  require is_solved(world, before, area, corrected, inside, blocked)
  require area.nodes.size > 0, area.nodes[0].kind is :expanded

  spec here = area.states.key_at(0)

  claim before.no_way_beats(world, inside, here, blocked, best_distance(corrected))

  prove every other: Way<State> {
    if is_way_out(world, inside, here, other.moves)
        and avoids(blocked, other.moves)
        and before.outlook(world, here, other.moves) is some(outlook) {
      best_distance(corrected) <= outlook
    }
  } by {
    way_is_found(world, before, area, corrected, inside, blocked, 0, other.moves)
  }
}

proof fn every_route_looks_too_far<State: Key + Copy + Owned>(
  world: any World of State,
  before: Learned<State>,
  area: Neighborhood<State>,
  corrected: [Corrected],
) {
  require area.mirrors(world, before), learning.is_solution(area.nodes, area.links, corrected)
  require area.nodes.size > 0, area.nodes[0].kind is :expanded, corrected[0].is_too_far()
  claim before.looks_too_far(world, area.states.key_at(0))

  here = area.states.key_at(0)
  prove every way: Way<State> {
    if reaches_goal(world, here, way.moves)
        and before.outlook(world, here, way.moves) is some(outlook) {
      outlook > Int.max_value()
    }
  } by {
    way_is_found(world, before, area, corrected, area.expanded_states(), SpecSet(), 0, way.moves)
  }
}

proof fn path_begins_chosen_way<State: Key + Copy + Owned>(
  area: Neighborhood<State>,
  corrected: [Corrected],
  path: [lookahead.Link],
  steps: [Move<State>],
  count: Int,
) {
  require learning.is_solution(area.nodes, area.links, corrected)
  require learning.is_best_path(area.links, corrected, path),
    0 <= count <= path.size,
    steps.size == path.size
  require every n, link in path {
    steps[n].to == area.states.key_at(link.to) and steps[n].cost == link.cost
  }

  claim chosen_way(area, corrected, 0)
    == steps[..count] + chosen_way(area, corrected, learning.node_before(path, count))

  if count == 0 { return }
  path_begins_chosen_way(area, corrected, path, steps, count - 1)
}

spec fn moves_along<State: Key + Copy + Owned>(
  area: Neighborhood<State>,
  path: [Link],
) -> [Move<State>] {
  require every link in path { link.to < area.states.size }
  claim result.size == path.size
  claim every n, link in path {
    result[n].to == area.states.key_at(link.to) and result[n].cost == link.cost
  }

  last = path.last() else return []
  moves_along(area, path[..path.size - 1])
    + [Move<State> { to: area.states.key_at(last.to), cost: last.cost }]
}

proof fn best_plan_follows_chosen_way<State: Key + Copy + Owned>(
  area: Neighborhood<State>,
  corrected: [Corrected],
  max_steps: Limit,
) {
  require area.nodes.size > 0, learning.is_solution(area.nodes, area.links, corrected)
  require learning.are_in_range(area.links, corrected)

  spec way = chosen_way(area, corrected, 0)

  claim if best_plan(area, area.links, corrected, max_steps) returns some(plan) {
    1 <= plan.steps.size == min(way.size, max_steps) and plan.steps.is_prefix_of(way)
  }

  path = learning.best_links(area.links, corrected, max_steps)
  path_begins_chosen_way(area, corrected, path, moves_along(area, path), path.size)
}
