// Corrects the estimates inside a neighborhood, by Dijkstra's algorithm from its edge inward.
import ./lookahead { Link, Node, add }
import ./movenow { Distance, Estimate }

// `best` is none at the neighborhood's edge, and where there's no way out.
pub data Corrected { estimate: Estimate, best: Choice? = none }

// A link out of a node, its cost plus the estimate at its end, and the edge node it leads toward.
pub data Choice { link: Size, distance: Distance, target: Size }

type Entry { distance: Distance, node: Size }

// Raises each expanded node's estimate to the least cost plus corrected estimate of its links.
pub fn correct(nodes: [Node], links: [Link]) -> List<Corrected> {
  incoming = Incoming.of(links, nodes.size)
  var corrected = List<Corrected>(), waiting = Heap<Entry>()
  for number, node in nodes {
    estimate: Estimate = if node.kind is :expanded { :unreachable } else { node.estimate }
    corrected.push(Corrected { estimate })
    if estimate is :about(distance) { waiting.push(Entry { distance, node: number }, is_nearer) }
  }

  while waiting.pop(is_nearer) is some(next) {
    // An entry is left behind when a shorter way is found.
    if corrected[next.node].estimate != :about(next.distance) { continue }

    target = corrected[next.node].best?.target else next.node
    var cursor = incoming.last[next.node]
    while cursor is some(link) {
      cursor = incoming.previous[link]
      from = links[link].from
      :about(floor) = nodes[from].estimate else panic("an unreachable state is never expanded")
      choice = Choice { link, distance: add(links[link].cost, next.distance), target }
      if corrected[from].best is some(best) and not is_better(choice, best, nodes) { continue }

      distance = max(floor, choice.distance)
      if corrected[from].estimate != :about(distance) {
        waiting.push(Entry { distance, node: from }, is_nearer)
      }

      corrected[from] = Corrected { estimate: :about(distance), best: choice }
    }
  }

  corrected
}

fn is_nearer(a: Entry, b: Entry) -> Bool { a.distance < b.distance }

// Of two ways that look equally long, the better one leaves less to guesswork. Otherwise an agent
// that had found a shortest route could turn off it, toward a dead end that looks just as good.
fn is_better(a: Choice, b: Choice, nodes: [Node]) -> Bool {
  if a.distance != b.distance { return a.distance < b.distance }
  (guesswork(nodes[a.target]), a.link) < (guesswork(nodes[b.target]), b.link)
}

fn guesswork(target: Node) -> (Bool, Distance) {
  :about(left) = target.estimate else panic("an unreachable state is never a target")
  (target.kind is not :goal, left)
}

// The links into each node, as chains from the last to the first, so no node needs its own list.
type Incoming { last: List<Size?>, previous: List<Size?> }

fn Incoming.of(links: [Link], node_count: Size) -> Incoming {
  var last = List<Size?>.filled(node_count, none), previous = List<Size?>()
  for number, link in links {
    previous.push(last[link.to])
    last[link.to] = number
  }

  Incoming { last, previous }
}
