// Shows that following the best choices is a best-looking way out, and that it ends at the target.
part of movenow

// What's known once a call has explored, corrected and remembered.
spec fn has_learned<State: Key + Copy + Owned>(
  world: any World of State,
  before: Learned<State>,
  after: Learned<State>,
  area: Neighborhood<State>,
  corrected: [Corrected],
  inside: [State],
) -> Bool {
  area.mirrors(world, before)
    and area.has_expanded(inside)
    and learning.is_solution(area.nodes, area.links, corrected)
    and after.agrees_with(world, area, corrected)
}

spec fn distance_at(corrected: [Corrected], node: Int) -> Int {
  if corrected.get(node)?.estimate is some(:about(distance)) { distance } else { 0 }
}

// The moves of the best choices from a node, all the way to the edge.
spec fn chosen_way<State: Key + Copy + Owned>(
  area: Neighborhood<State>,
  corrected: [Corrected],
  node: Int,
) -> [Move<State>] {
  decreases distance_at(corrected, node)

  best = corrected.get(node)?.best else return []
  link = area.links.get(best.link) else return []
  if distance_at(corrected, link.to) >= distance_at(corrected, node) { return [] }
  [Move<State> { to: area.states.key_at(link.to), cost: link.cost }]
    + chosen_way(area, corrected, link.to)
}

proof fn chosen_way_is_best<State: Key + Copy + Owned>(
  world: any World of State,
  before: Learned<State>,
  after: Learned<State>,
  area: Neighborhood<State>,
  corrected: [Corrected],
  inside: [State],
  node: Size,
) {
  require has_learned(world, before, after, area, corrected, inside), node < area.nodes.size
  require corrected[node].estimate is :about(_)
  require area.nodes[node].kind is not :expanded or corrected[node].best is not none

  spec start = area.states.key_at(node)
  spec moves = chosen_way(area, corrected, node)

  decreases distance_at(corrected, node)

  claim is_way_out(world, inside, start, moves)
  claim end_of(start, moves) == area.states.key_at(learning.target_of(corrected, node))
  claim after.are_best_moves(world, start, moves)
  claim before.outlook(world, start, moves) == distance_at(corrected, node)

  best = corrected[node].best else return
  link = area.links[best.link]
  chosen_way_is_best(world, before, after, area, corrected, inside, link.to)
  prove moves[0].to == area.states.key_at(link.to) and moves[0].cost == link.cost
  prove after.is_best_move(world, start, moves[0])
}

proof fn no_way_looks_better<State: Key + Copy + Owned>(
  world: any World of State,
  before: Learned<State>,
  after: Learned<State>,
  area: Neighborhood<State>,
  corrected: [Corrected],
  inside: [State],
  node: Size,
  moves: [Move<State>],
) {
  require has_learned(world, before, after, area, corrected, inside), node < area.nodes.size
  require is_way_out(world, inside, area.states.key_at(node), moves)
  claim if before.outlook(world, area.states.key_at(node), moves) is some(outlook) {
    corrected[node].estimate is :about(best) and best <= outlook
  }

  first = moves.first() else return
  link = area.links.first_where(
    link => link.from == node
      and link.to < area.states.size
      and link.cost == first.cost
      and area.states.key_at(link.to) == first.to
  ) else never
  no_way_looks_better(world, before, after, area, corrected, inside, link.to, moves[1..])
}

proof fn path_begins_chosen_way<State: Key + Copy + Owned>(
  area: Neighborhood<State>,
  corrected: [Corrected],
  path: [lookahead.Link],
  steps: [Move<State>],
  count: Int,
) {
  require learning.is_solution(area.nodes, area.links, corrected)
  require learning.is_best_path(area.links, corrected, path),
    0 <= count <= path.size,
    steps.size == path.size
  require every n, link in path {
    steps[n].to == area.states.key_at(link.to) and steps[n].cost == link.cost
  }

  claim chosen_way(area, corrected, 0)
    == steps[..count] + chosen_way(area, corrected, learning.node_before(path, count))

  if count == 0 { return }
  path_begins_chosen_way(area, corrected, path, steps, count - 1)
}

proof fn plan_heads_for_best_target<State: Key + Copy + Owned>(
  world: any World of State,
  before: Learned<State>,
  after: Learned<State>,
  area: Neighborhood<State>,
  corrected: [Corrected],
  inside: [State],
  path: [lookahead.Link],
  max_steps: Int,
  plan: Plan<State>,
) {
  require has_learned(world, before, after, area, corrected, inside), area.nodes.size > 0
  require corrected[0].best is some(first) and plan.target == area.states.key_at(first.target)
  require learning.is_best_path(area.links, corrected, path), plan.steps.size == path.size
  require every n, link in path {
    plan.steps[n].to == area.states.key_at(link.to) and plan.steps[n].cost == link.cost
  }

  require path.size <= max_steps,
    path.size == max_steps or corrected[learning.node_before(path, path.size)].best is none
  claim after.heads_for_best_target(before, world, inside, area.states.key_at(0), max_steps, plan)

  here = area.states.key_at(0)
  chosen_way_is_best(world, before, after, area, corrected, inside, 0)
  path_begins_chosen_way(area, corrected, path, plan.steps, path.size)
  prove every other: Way<State> {
    if is_way_out(world, inside, here, other.moves)
        and before.outlook(world, here, other.moves) is some(outlook) {
      distance_at(corrected, 0) <= outlook
    }
  } by {
    no_way_looks_better(world, before, after, area, corrected, inside, 0, other.moves)
  }
}
