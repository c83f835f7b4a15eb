// Shows that when the start is too far from the neighborhood's edge, every route to a goal looks
// so.
part of movenow

proof fn every_route_looks_too_far<State: Key + Copy + Owned>(
  world: any World of State,
  learned: Learned<State>,
  area: Neighborhood<State>,
  corrected: [Corrected],
) {
  require area.mirrors(world, learned), learning.is_solution(area.nodes, area.links, corrected)
  require area.nodes.size > 0, area.nodes[0].kind is :expanded, corrected[0].is_too_far()
  claim learned.looks_too_far(world, area.states.key_at(0))

  here = area.states.key_at(0)
  prove every way: Way<State> {
    if reaches_goal(world, here, way.moves)
        and learned.outlook(world, here, way.moves) is some(outlook) {
      outlook > Int.max_value()
    }
  } by {
    route_that_fits_is_found(world, learned, area, corrected, 0, way.moves)
  }
}

// By induction, from where the route leaves the expanded states back to its start.
proof fn route_that_fits_is_found<State: Key + Copy + Owned>(
  world: any World of State,
  learned: Learned<State>,
  area: Neighborhood<State>,
  corrected: [Corrected],
  node: Size,
  route: [Move<State>],
) {
  require area.mirrors(world, learned), learning.is_solution(area.nodes, area.links, corrected)
  require node < area.nodes.size, reaches_goal(world, area.states.key_at(node), route)
  claim if learned.outlook(world, area.states.key_at(node), route) is some(outlook)
      and outlook <= Int.max_value() {
    corrected[node].estimate is :about(distance)
      and distance <= outlook
      and (area.nodes[node].kind is not :expanded or corrected[node].best is not none)
  }

  if area.nodes[node].kind is not :expanded { return }
  first = route.first() else return
  link = area.links.first_where(
    link => link.from == node
      and link.to < area.states.size
      and link.cost == first.cost
      and area.states.key_at(link.to) == first.to
  ) else never
  route_that_fits_is_found(world, learned, area, corrected, link.to, route[1..])
}
