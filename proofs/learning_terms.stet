// The terms that learning.stet's claims and invariants are written in.
part of learning

// Each estimate comes from its node's best choice, and no link would be a better one.
pub spec fn is_solution(nodes: [Node], links: [Link], corrected: [Corrected]) -> Bool {
  corrected.size == nodes.size
    and (every n in 0..nodes.size { is_justified(nodes, links, corrected, n) })
    and every link in links { is_considered(corrected, link) }
}

pub spec fn is_justified(nodes: [Node], links: [Link], corrected: [Corrected], n: Int) -> Bool {
  estimate = corrected[n].estimate
  if nodes[n].kind is not :expanded {
    return estimate == nodes[n].estimate and corrected[n].best is none
  }

  if corrected[n].is_too_far() { return nodes[n].estimate is :about(_) }
  best = corrected[n].best else return estimate is :unreachable
  best.link < links.size
    and best.target < nodes.size
    and nodes[best.target].estimate is :about(_)
    and links[best.link].from == n
    and corrected[links[best.link].to].estimate is :about(rest)
    and links[best.link].cost + rest == best.distance
    and best.target == target_of(corrected, links[best.link].to)
    and nodes[n].estimate is :about(floor)
    and estimate is :about(distance)
    and distance == max(floor, best.distance)
}

pub spec fn target_of(corrected: [Corrected], node: Int) -> Int {
  if corrected[node].best is some(best) { best.target } else { node }
}

pub spec fn is_considered(corrected: [Corrected], link: Link) -> Bool {
  :about(rest) = corrected[link.to].estimate else return true
  if link.cost + rest > largest_estimate { return corrected[link.from].estimate is :about(_) }
  corrected[link.from].best is some(best) and best.distance <= link.cost + rest
}

pub spec fn is_best_path(links: [Link], corrected: [Corrected], path: [Link]) -> Bool {
  every n, link in path { is_chosen(links, corrected, node_before(path, n), link) }
}

pub spec fn node_before(path: [Link], n: Int) -> Int { path.get(n - 1)?.to else 0 }

pub spec fn is_chosen(links: [Link], corrected: [Corrected], node: Int, link: Link) -> Bool {
  corrected.get(node)?.best is some(best) and links.get(best.link) == link
}

// A link's cost plus the estimate at its end, if it's one that can make room at node 0.
pub spec fn room_distance(corrected: [Corrected], link: Link) -> Int? {
  if link.from != 0 or link.to == 0 { return none }
  some(:about(rest)) = corrected.get(link.to)?.estimate else return none
  if link.cost + rest <= largest_estimate { link.cost + rest } else { none }
}

pub spec fn is_best_room(links: [Link], corrected: [Corrected], found: Link?) -> Bool {
  room = found else return every link in links { room_distance(corrected, link) is none }
  links.has(room) and room_distance(corrected, room) is some(least) and every link in links {
    if room_distance(corrected, link) is some(distance) { least <= distance }
  }
}

spec fn is_current(entry: Entry, corrected: [Corrected], node: Int) -> Bool {
  entry.node == node and corrected[node].estimate == :about(entry.distance)
}

spec fn is_waiting(waiting: [Entry], corrected: [Corrected], node: Int) -> Bool {
  any entry in waiting { is_current(entry, corrected, node) }
}

spec fn is_within(corrected: [Corrected], node: Int, reached: Int) -> Bool {
  corrected[node].estimate is :about(distance) and distance <= reached
}

// Each choice leads to a node whose own choice is final, so its target can't go out of date.
spec fn rests_on_final(links: [Link], corrected: [Corrected], reached: Int) -> Bool {
  every node in corrected {
    if node.best is some(best) { is_within(corrected, links[best.link].to, reached) }
  }
}

// No entry is nearer than the search has reached, or than its node's estimate.
spec fn is_in_order(waiting: [Entry], corrected: [Corrected], reached: Int) -> Bool {
  is_heap(waiting, is_nearer) and every entry in waiting {
    reached <= entry.distance
      and entry.node < corrected.size
      and is_within(corrected, entry.node, entry.distance)
  }
}

// The link has been followed back, or will be if there's a way out of the node that it ends at.
spec fn is_accounted_for(
  link: Link,
  corrected: [Corrected],
  waiting: [Entry],
  last: [Size?],
  reached: Int,
) -> Bool {
  if last[link.to] is none {
    is_within(corrected, link.to, reached) and is_considered(corrected, link)
  } else {
    corrected[link.to].estimate is :unreachable or is_waiting(waiting, corrected, link.to)
  }
}

// Whether `found` is the last of the links before `end` that leads to the node.
spec fn is_last_into(links: [Link], node: Int, end: Int, found: Size?) -> Bool {
  (if found is some(at) { at < end and links[at].to == node } else { true })
    and every n in 0..end { links[n].to != node or (found is some(at) and n <= at) }
}

// The dearest that any move costs, and the highest that any estimate is.
pub spec data Bounds { cost: Cost, estimate: Distance }

pub spec fn Bounds.sum_of(self, moves: Int) -> Int { moves * @cost + @estimate }

// The costs and estimates are within the bounds, and those are too low for any sum to overflow.
pub spec fn must_fit(nodes: [Node], links: [Link], most: Bounds) -> Bool {
  most.sum_of(count_expanded(nodes) + 1) <= largest_estimate
    and (every link in links { link.cost <= most.cost })
    and every node in nodes {
      if node.estimate is :about(distance) { distance <= most.estimate }
    }
}

pub spec fn is_nothing_too_far(nodes: [Node], corrected: [Corrected]) -> Bool {
  every n, node in nodes { node.kind is not :expanded or not corrected[n].is_too_far() }
}

spec fn count_chosen(corrected: [Corrected]) -> Int {
  corrected.count(node => node.best is not none)
}

// Each node that has found a way out adds at most one move's cost to the highest estimate.
spec fn grows_by_steps(nodes: [Node], links: [Link], corrected: [Corrected]) -> Bool {
  every most: Bounds {
    if must_fit(nodes, links, most) {
      is_nothing_too_far(nodes, corrected) and every node in corrected {
        if node.estimate is :about(distance) { distance <= most.sum_of(count_chosen(corrected)) }
      }
    }
  }
}

proof fn only_expanded_choose(nodes: [Node], corrected: [Corrected]) {
  require corrected.size == nodes.size
  require every n in 0..nodes.size { corrected[n].best is none or nodes[n].kind is :expanded }
  claim count_chosen(corrected) <= nodes.count(node => node.kind is :expanded)
}

proof fn others_stay_justified(
  nodes: [Node],
  links: [Link],
  earlier: [Corrected],
  later: [Corrected],
  changed: Size,
  reached: Int,
) {
  require earlier.size == nodes.size, later.size == nodes.size, changed < nodes.size
  require every link in links { link.to < nodes.size }
  require every n in 0..nodes.size { is_justified(nodes, links, earlier, n) }
  require rests_on_final(links, earlier, reached), not is_within(earlier, changed, reached)
  require every n in 0..nodes.size { n == changed or identical(later[n], earlier[n]) }
  claim every n in 0..nodes.size { n == changed or is_justified(nodes, links, later, n) }
}
