// Explores the neighborhood of a state by A*, until the allowance is spent or a goal comes first.
//
// States are numbered as they're found, from 0 for the start, so that later work needn't hash them.
part proofs/lookahead_terms

import ./movenow { Cost, Distance, Estimate, Learned, Limit, Move, Overflow, World }

// A goal is never expanded, so it's always at the edge of a neighborhood.
pub type Kind = expanded | frontier | goal

pub data Node { kind: Kind, estimate: Estimate }

// A move between two numbered states.
pub data Link { from: Size, to: Size, cost: Cost }

pub data Neighborhood<State: Key + Copy + Owned> {
  states: Map<State, ()>,  // A state's number is its position here, and in `nodes`.
  nodes: List<Node> = [],
  links: List<Link> = [],  // Every move out of an expanded state.
  expanded: Size = 0,
}

pub fn explore<State: Key + Copy + Owned>(
  world: any World of State,
  learned: Learned<State>,
  start: State,
  allowance: Limit,
) -> Neighborhood<State> {
  claim terminates
  claim moves_from.calls.size <= allowance
  claim if succeeds { result.expanded == moves_from.calls.size }
  claim if succeeds { result.mirrors(world, learned) and result.begins_at(start) }
  claim if succeeds {
    result.nodes[0].kind is not :frontier or result.nodes[0].estimate is :unreachable
  }

  var area = Neighborhood<State> { states: Map() }, queue = Queue {}
  first = area.number(world, learned, start)
  queue.offer(first, 0, area.nodes[first].estimate)

  while area.expanded < allowance and queue.pop() is some(next) {
    decreases (allowance - area.expanded, queue.entries.size)
    invariant moves_from.calls.size == area.expanded and area.expanded <= allowance
    invariant area.mirrors(world, learned) and area.begins_at(start)
    invariant (area.nodes[0].kind is :expanded) == (area.expanded > 0)
    invariant area.expanded > 0 or every entry in queue.entries.items() { entry.node == 0 }
    invariant area.expanded > 0 or queue.entries.size > 0 or area.nodes[0].estimate is :unreachable

    match area.nodes[next.node].kind {
      :goal => break
      // Expanding a state again when a cheaper way to it turns up would add no link.
      :expanded => continue
      :frontier => {}
    }

    known = area.links.size
    area.expand(world, learned, next.node)
    for link in area.links[known..] {
      node = area.nodes[link.to]
      if node.kind is not :expanded {
        queue.offer(link.to, add(next.traveled, link.cost), node.estimate)
      }
    }
  }

  area
}

// Returns a state's number, and adds the state if it's new.
fn Neighborhood.number(
  edit self,
  world: any World of State,
  learned: Learned<State>,
  state: State,
) -> Size {
  number = @states.position_or_insert(state, ())
  if number == @nodes.size {
    kind: Kind = if world.is_goal(state) { :goal } else { :frontier }
    @nodes.push(Node { kind, estimate: learned.estimate(world, state) })
  }

  number
}

fn Neighborhood.expand(edit self, world: any World of State, learned: Learned<State>, from: Size) {
  // This isn't a `proved require`, since every importer would have to prove that for its own world.
  spec is_ready = (old self).mirrors(world, learned) and (old @nodes).get(from)?.kind == :frontier

  require @nodes.size == @states.size
  claim if is_ready { @mirrors(world, learned) }
  claim @expanded == old @expanded + 1
  claim @nodes.size >= old @nodes.size and @nodes[from].kind is :expanded
  claim every n, node in old @nodes {
    @states.key_at(n) == (old @states).key_at(n) and (n == from or @nodes[n] == node)
  }

  spec known = @links.size
  moves = moves_from(world, @states.key_at(from))
  for done, move in moves {
    invariant if is_ready { @has_true_nodes(world, learned) }
    invariant @nodes.size == @states.size and @nodes.size >= old @nodes.size
    invariant every n, node in @nodes {
      if n < old @nodes.size {
        @states.key_at(n) == (old @states).key_at(n) and node == (old @nodes)[n]
      } else {
        node.kind is not :expanded
      }
    }

    invariant @links.size == known + done and (old @links).is_prefix_of(@links)
    invariant every n in known..@links.size { @is_link_for(@links[n], from, moves[n - known]) }
    invariant every n in 0..done { @is_link_for(@links[known + n], from, moves[n]) }

    to = @number(world, learned, move.to)
    @links.push(Link { from, to, cost: move.cost })
  }

  @nodes[from].kind = :expanded
  @expanded += 1
}

// The only place that asks a world for moves, so that claims can count the expansions.
pub fn moves_from<State: Key + Copy + Owned>(
  world: any World of State,
  state: State,
) -> List<Move<State>> {
  world.moves(state)
}

// Whether every link joins two of the nodes, and starts at an expanded one.
pub fn are_linked(nodes: [Node], links: [Link]) -> Bool {
  links.all(link => link.to < nodes.size and nodes.get(link.from)?.kind == :expanded)
}

pub fn add(a: Distance, b: Distance) -> Distance { a.checked_add(b) else fail Overflow {} }

// The states that are waiting to be expanded, and the cheapest known way to each.
type Queue { entries: Heap<Entry> = Heap(), cheapest: List<Distance?> = [] }

type Entry { total: Distance, traveled: Distance, node: Size }

fn Queue.offer(edit self, node: Size, traveled: Distance, estimate: Estimate) {
  :about(left) = estimate else return
  @cheapest.grow_to(node + 1, none)
  if @cheapest[node] is some(known) and known <= traveled { return }
  @cheapest[node] = traveled
  @entries.push(Entry { total: add(traveled, left), traveled, node }, comes_first)
}

fn Queue.pop(edit self) -> Entry? { @entries.pop(comes_first) }

// A tie goes to the state that's further along, so open ground is crossed and not flooded.
fn comes_first(a: Entry, b: Entry) -> Bool {
  (a.total, b.traveled, a.node) < (b.total, a.traveled, b.node)
}
