// Corrects the estimates inside a neighborhood, by Dijkstra's algorithm from its edge inward.
part proofs/learning_terms

import ./lookahead { Link, Node, are_linked, count_expanded }
import ./movenow { Cost, Distance, Estimate, Limit }

// An estimate stops here, so it's still no more than the truth if a way is too long for an Int.
const largest_estimate: Distance = Int.max_value()

// `best` is none at the neighborhood's edge, and where there's no way out that fits in an Int.
pub data Corrected { estimate: Estimate, best: Choice? = none }

// Whether an expanded node has a way out, but only ones that are too long.
pub fn Corrected.is_too_far(self) -> Bool {
  @best is none and @estimate == :about(largest_estimate)
}

// A link out of a node, its cost plus the estimate at its end, and the edge node it leads toward.
pub data Choice { link: Size, distance: Distance, target: Size }

type Entry { distance: Distance, node: Size }

// Raises each expanded node's estimate to the least cost plus corrected estimate of its links.
pub fn correct(nodes: [Node], links: [Link]) -> List<Corrected> {
  require are_linked(nodes, links)
  claim terminates
  claim result.size == nodes.size and are_in_range(links, result)
  claim is_solution(nodes, links, result)
  claim every most: Bounds {
    if must_fit(nodes, links, most) { is_nothing_too_far(nodes, result) }
  }

  var incoming = Incoming.of(links, nodes.size)
  var corrected = List<Corrected>(), waiting = Heap<Entry>()
  for number, node in nodes {
    invariant is_in_order(waiting.items(), corrected, 0)
    invariant every n in 0..number {
      corrected[n].best is none
        and is_justified(nodes, links, corrected, n)
        and (nodes[n].kind is not :expanded or corrected[n].estimate is :unreachable)
    }

    invariant every n in 0..number {
      corrected[n].estimate is :unreachable or is_waiting(waiting.items(), corrected, n)
    }

    // An expanded node counts as unreachable until a way out of it is found.
    estimate: Estimate = if node.kind is :expanded { :unreachable } else { node.estimate }
    corrected.push(Corrected { estimate })
    if estimate is :about(distance) { waiting.push(Entry { distance, node: number }, is_nearer) }
  }

  // The distance that the search has reached. Costs are positive, so estimates up to it are final.
  spec var reached = 0

  // Each node has at most one turn, in which the links into it are followed back.
  for _turn in 0..nodes.size {
    invariant incoming.last.count(last => last is none) >= _turn
    invariant every n in 0..nodes.size {
      incoming.last[n] is none or is_last_into(links, n, links.size, incoming.last[n])
    }

    invariant is_in_order(waiting.items(), corrected, reached)
    invariant grows_by_steps(nodes, links, corrected), rests_on_final(links, corrected, reached)
    invariant every n in 0..nodes.size { is_justified(nodes, links, corrected, n) }
    invariant every other in links {
      is_accounted_for(other, corrected, waiting.items(), incoming.last, reached)
    }

    next = pop_nearest(edit waiting, incoming.last) else break
    spec reached = next.distance
    target = corrected[next.node].best?.target else next.node
    var cursor = incoming.last[next.node].take()
    while cursor is some(link) {
      decreases if cursor is some(at) { at + 1 } else { 0 }
      invariant is_in_order(waiting.items(), corrected, reached)
      invariant every n in 0..nodes.size { is_justified(nodes, links, corrected, n) }
      invariant grows_by_steps(nodes, links, corrected), rests_on_final(links, corrected, reached)
      invariant if cursor is some(at) { at < links.size and links[at].to == next.node }
      invariant corrected[next.node].estimate == :about(next.distance)
      invariant target == target_of(corrected, next.node)
      invariant every number, other in links {
        is_accounted_for(other, corrected, waiting.items(), incoming.last, reached)
          or (other.to == next.node and cursor is some(at) and number <= at)
      }

      cursor = incoming.previous[link]
      from = links[link].from
      :about(floor) = nodes[from].estimate else panic("an unreachable state is never expanded")
      proof only_expanded_choose(nodes, corrected)
      spec earlier = corrected
      through = links[link].cost.checked_add(next.distance) else {
        // This way is too long to choose, but it shows that the node isn't cut off.
        if corrected[from].estimate is :unreachable {
          waiting.push(Entry { distance: largest_estimate, node: from }, is_nearer)
          corrected[from] = Corrected { estimate: :about(largest_estimate) }
          proof others_stay_justified(nodes, links, earlier, corrected, from, reached)
        }

        continue
      }

      choice = Choice { link, distance: through, target }
      if corrected[from].best is some(best) and not is_better(choice, best, nodes) { continue }

      // Guesses can disagree, so the way out may look shorter than the old estimate.
      distance = max(floor, choice.distance)
      if corrected[from].estimate != :about(distance) {
        waiting.push(Entry { distance, node: from }, is_nearer)
      }

      corrected[from] = Corrected { estimate: :about(distance), best: choice }
      proof others_stay_justified(nodes, links, earlier, corrected, from, reached)
    }
  }

  corrected
}

// Skips the entries of nodes that have no links left to follow back, such as one that was left
// behind when a shorter way was found. This and `is_better` are inline so that their indexes are
// proved from what `correct` knows.
inline fn pop_nearest(edit waiting: Heap<Entry>, last: [Size?]) -> Entry? {
  spec before = (old waiting).items()

  while waiting.pop(is_nearer) is some(next) {
    invariant if is_heap(before, is_nearer) { is_heap(waiting.items(), is_nearer) }
    invariant every entry in waiting.items() { before.has(entry) }
    invariant every entry in before {
      waiting.items().has(entry) or (entry.node < last.size and last[entry.node] is none)
    }

    if last[next.node] is not none { return next }
  }

  none
}

// Follows the best choices from node 0, as far as the neighborhood's edge or the limit.
pub fn best_links(links: [Link], corrected: [Corrected], limit: Limit) -> List<Link> {
  require corrected.size > 0, are_in_range(links, corrected)
  claim result.all(link => link.to < corrected.size)
  claim result.size <= limit and result.is_empty() == (corrected[0].best is none)
  claim result.size == limit or corrected[node_before(result, result.size)].best is none
  claim is_best_path(links, corrected, result)

  var path = List<Link>(), at: Size = 0
  while path.size < limit and corrected[at].best is some(choice) {
    invariant is_best_path(links, corrected, path) and at == node_before(path, path.size)

    path.push(links[choice.link])
    at = links[choice.link].to
  }

  path
}

// The first of the links from node 0 to another with the least cost plus estimate, if that fits.
pub fn make_room(links: [Link], corrected: [Corrected]) -> Link? {
  require links.all(link => link.to < corrected.size)
  claim is_best_room(links, corrected, result)

  var best: (Link, Distance)? = none
  for done, link in links {
    invariant is_best_room(links[..done], corrected, best?.0)
    invariant if best is some((room, least)) { room_distance(corrected, room) == least }

    if link.from != 0 or link.to == 0 { continue }
    :about(rest) = corrected[link.to].estimate else continue
    distance = link.cost.checked_add(rest) else continue
    if best is some((_, least)) and least <= distance { continue }
    best = (link, distance)
  }

  best?.0
}

// Whether every link and every choice names a node and a link that exist.
pub fn are_in_range(links: [Link], corrected: [Corrected]) -> Bool {
  links.all(link => link.to < corrected.size) and corrected.all(node => {
    best = node.best else return true
    best.link < links.size and best.target < corrected.size
  })
}

fn is_nearer(a: Entry, b: Entry) -> Bool { a.distance < b.distance }

// Of two ways that look equally long, the better one leaves less to guesswork. Otherwise an agent
// that had found a shortest route could turn off it, toward a dead end that looks just as good.
inline fn is_better(a: Choice, b: Choice, nodes: [Node]) -> Bool {
  if a.distance != b.distance { return a.distance < b.distance }
  (guesswork(nodes[a.target]), a.link) < (guesswork(nodes[b.target]), b.link)
}

inline fn guesswork(target: Node) -> (Bool, Distance) {
  :about(left) = target.estimate else panic("an unreachable state is never a target")
  (target.kind is not :goal, left)
}

// The links into each node, as chains from the last to the first, so no node needs its own list.
type Incoming { last: List<Size?>, previous: List<Size?> }
  where every n in 0..previous.size {
    if previous[n] is some(earlier) { earlier < n }
  }

fn Incoming.of(links: [Link], node_count: Size) -> Incoming {
  require links.all(link => link.to < node_count)
  claim result.last.size == node_count and result.previous.size == links.size
  claim every node in 0..node_count { is_last_into(links, node, links.size, result.last[node]) }
  claim every n, link in links { is_last_into(links, link.to, n, result.previous[n]) }

  var last = List<Size?>.filled(node_count, none), previous = List<Size?>()
  for number, link in links {
    previous.push(last[link.to])
    last[link.to] = number
  }

  Incoming { last, previous }
}
