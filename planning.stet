// Turns a corrected neighborhood into a plan: along the best way out, or up to a taken goal.

import ./learning { Corrected }
import ./lookahead { Link, Neighborhood }
import ./movenow { Limit, Move, Plan }

// The links to follow toward a taken goal, without the one into it.
pub data Approach { path: List<Link>, goal: Size }

// Follows the best way out by the links that `corrected` came from. It's none if no way fits.
// Without `inline`, `decide` would do about 1% more work at the smallest allowance.
pub inline fn best_plan<State: Key + Copy + Owned>(
  area: Neighborhood<State>,
  links: [Link],
  corrected: [Corrected],
  max_steps: Limit,
) -> Plan<State>? {
  require area.nodes.size > 0, corrected.size == area.nodes.size
  require learning.are_in_range(links, corrected)

  first = try corrected[0].best
  plan_along(area, learning.best_links(links, corrected, max_steps), first.target)
}

// The plan of a character among others, or none if it has to wait. `for_detour` is the correction
// by the `free` links, and `for_table` is the one by all of them.
pub fn plan_around<State: Key + Copy + Owned>(
  area: Neighborhood<State>,
  free: [Link],
  for_detour: [Corrected],
  for_table: [Corrected],
  occupied: Set<State>,
  max_steps: Limit,
) -> Plan<State>? {
  require area.nodes.size > 0, for_detour.size == area.nodes.size, for_table.size == area.nodes.size
  require learning.are_in_range(free, for_detour)

  approach = approach_taken_goal(area, for_detour, occupied, max_steps)
    else return best_plan(area, free, for_detour, max_steps)
  if not approach.path.is_empty() { return plan_along(area, approach.path, approach.goal) }

  // Whoever is on the goal may need this state to get off it.
  room = try learning.make_room(free, for_table)
  plan_along(area, [room], approach.goal)
}

// A character heads for a taken goal if its detour doesn't lead to a free one, and its best way
// would end there if the goals were free. Otherwise this is none.
pub fn approach_taken_goal<State: Key + Copy + Owned>(
  area: Neighborhood<State>,
  for_detour: [Corrected],
  occupied: Set<State>,
  max_steps: Limit,
) -> Approach? {
  require area.nodes.size > 0, for_detour.size == area.nodes.size
  require if for_detour[0].best is some(best) { best.target < area.nodes.size } else { true }
  claim if occupied.is_empty() { result is none }
  claim if result is some(approach) {
    approach.goal < area.nodes.size and approach.path.all(link => link.to < area.nodes.size)
  }

  if for_detour[0].best is some(best) and area.nodes[best.target].kind is :goal { return none }

  // Most calls meet no taken goal, and needn't pay for a third correction.
  if not area.has_taken_goal(occupied) { return none }

  links = area.links_if_goals_were_free(occupied)
  for_approach = learning.correct(area.nodes, links)
  first = try for_approach[0].best
  if not area.is_taken_goal(first.target, occupied) { return none }

  var path = learning.best_links(links, for_approach, max_steps)
  if path[path.size - 1].to == first.target { _ = path.pop() }
  Approach { path, goal: first.target }
}

// This is inline so that its indexes are proved from what its callers know.
inline fn plan_along<State: Key + Copy + Owned>(
  area: Neighborhood<State>,
  path: [Link],
  target: Size,
) -> Plan<State> {
  steps = path.map(link => Move<State> { to: area.states.key_at(link.to), cost: link.cost })
  expanded = lookahead.count_expanded(area.nodes)
  Plan { steps, target: area.states.key_at(target), expanded }
}
