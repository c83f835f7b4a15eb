// Explores the neighborhood of a state by A*, until the allowance is spent or a goal comes first.
// A state that's occupied, or looks farther than an Int can hold, is left at the frontier.
//
// States are numbered as they're found, from 0 for the start, so that later work needn't hash them.
part proofs/lookahead_terms

import ./movenow { Cost, Distance, Estimate, Learned, Limit, Move, World }

// A goal is never expanded, so it's always at the edge of a neighborhood.
pub type Kind = expanded | frontier | goal

pub data Node { kind: Kind, estimate: Estimate }

fn Node.can_expand(self) -> Bool { @kind is :frontier and @estimate is :about(_) }

// A move between two numbered states.
pub data Link { from: Size, to: Size, cost: Cost }

// With `()` for this, `states` would share its lookup's code with a Set of occupied states. That
// lookup then isn't inlined, which costs `decide` about 2%.
pub data Found {}

pub data Neighborhood<State: Key + Copy + Owned> {
  states: Map<State, Found>,  // A state's number is its position here, and in `nodes`.
  nodes: List<Node> = [],
  links: List<Link> = [],  // Every move out of an expanded state.
} where nodes.size == states.size and are_linked(nodes, links)

// The start is expanded even if it's in `occupied`.
pub fn explore<State: Key + Copy + Owned>(
  world: any World of State,
  learned: Learned<State>,
  start: State,
  allowance: Limit,
  occupied: Set<State> = Set(),
) -> Neighborhood<State> {
  claim terminates
  claim moves_from.calls.size <= allowance
  claim count_expanded(result.nodes) <= allowance
  claim count_expanded(result.nodes) == moves_from.calls.size
  claim every n, node in result.nodes {
    (node.kind is :expanded) == (moves_from<State>(_, result.states.key_at(n)) called)
  }

  claim every moves_from<State>(_, state) returned _ { state == start or not occupied.has(state) }
  claim result.nodes.size > 0
  claim result.mirrors(world, learned) and result.begins_at(start)
  claim result.nodes[0].kind is not :frontier or result.nodes[0].estimate is :unreachable

  var area = Neighborhood<State> { states: Map() }, queue = Queue {}
  first = area.number(world, learned, start)
  queue.offer(first, 0, area.nodes[first].estimate)

  for _expanded in 0..allowance {
    invariant moves_from.calls.size == _expanded and count_expanded(area.nodes) == _expanded
    invariant every n, node in area.nodes {
      (node.kind is :expanded) == (moves_from<State>(_, area.states.key_at(n)) called)
    }

    invariant every moves_from<State>(_, state) returned _ {
      area.states.has(state) and (state == start or not occupied.has(state))
    }

    invariant area.nodes.size > 0 and queue.cheapest.size <= area.nodes.size
    invariant area.mirrors(world, learned) and area.begins_at(start)
    invariant queue.has_only_open(area.nodes)
    invariant queue.has_only_free(area, occupied)
    invariant (area.nodes[0].kind is :expanded) == (_expanded > 0)
    invariant _expanded > 0 or area.nodes.size == 1
    invariant _expanded > 0 or queue.has(0) or area.nodes[0].estimate is :unreachable

    // A goal is the only kind of waiting state that can't be expanded.
    next = queue.pop() else break
    if not area.nodes[next.node].can_expand() { break }

    known = area.links.size
    area.expand(world, learned, next.node)
    for link in area.links[known..] {
      invariant queue.cheapest.size <= area.nodes.size
      invariant queue.has_only_open(area.nodes), queue.has_only_free(area, occupied)

      // Expanding a state again when a cheaper way to it turns up would add no link.
      node = area.nodes[link.to]
      if node.kind is :expanded or area.is_occupied(link.to, occupied) { continue }
      if next.traveled.checked_add(link.cost) is some(traveled) {
        queue.offer(link.to, traveled, node.estimate)
      }
    }
  }

  area
}

// The start never counts as occupied.
fn Neighborhood.is_occupied(self, node: Size, occupied: Set<State>) -> Bool {
  require node < @states.size

  // Even an empty set would hash the state, which would slow `decide` down.
  not occupied.is_empty() and node > 0 and occupied.has(@states.key_at(node))
}

// The links that aren't into occupied states. They keep their order, which breaks ties.
pub fn Neighborhood.free_links(self, occupied: Set<State>) -> List<Link> {
  claim are_linked(@nodes, result)
  claim if occupied.is_empty() { result == @links }

  @links.filter(link => not @is_occupied(link.to, occupied))
}

pub fn Neighborhood.links_if_goals_were_free(self, occupied: Set<State>) -> List<Link> {
  claim are_linked(@nodes, result)

  @links.filter(link => @nodes[link.to].kind is :goal or not @is_occupied(link.to, occupied))
}

pub fn Neighborhood.is_taken_goal(self, node: Size, occupied: Set<State>) -> Bool {
  require node < @nodes.size

  @nodes[node].kind is :goal and @is_occupied(node, occupied)
}

pub fn Neighborhood.has_taken_goal(self, occupied: Set<State>) -> Bool {
  for node in 0..@nodes.size {
    if @is_taken_goal(node, occupied) { return true }
  }

  false
}

// Returns a state's number, and adds the state if it's new.
fn Neighborhood.number(
  edit self,
  world: any World of State,
  learned: Learned<State>,
  state: State,
) -> Size {
  claim result < @nodes.size and @nodes.size >= old @nodes.size
  claim every n in 0..old @nodes.size { @nodes[n] == (old @nodes)[n] }

  number = @states.position_or_insert(state, Found {})
  if @states.size > @nodes.size {
    kind: Kind = if world.is_goal(state) { :goal } else { :frontier }
    @nodes.push(Node { kind, estimate: learned.estimate(world, state) })
  }

  number
}

fn Neighborhood.expand(edit self, world: any World of State, learned: Learned<State>, from: Size) {
  // This isn't a `proved require`, since every importer would have to prove that for its own world.
  spec is_ready = (old self).mirrors(world, learned) and (old @nodes)[from].kind is :frontier

  require from < @nodes.size and @nodes[from].estimate is :about(_)
  claim @links.size >= old @links.size and @nodes.size >= old @nodes.size
  claim if is_ready { @mirrors(world, learned) }
  claim if is_ready { count_expanded(@nodes) == count_expanded(old @nodes) + 1 }
  claim @extends(old self, from)

  @nodes[from].kind = :expanded
  spec known = @links.size
  spec count = count_expanded(@nodes)
  moves = moves_from(world, @states.key_at(from))
  for done, move in moves {
    invariant @nodes.size == @states.size and @nodes.size >= old @nodes.size
    invariant are_linked(@nodes, @links)
    invariant @nodes[from].kind is :expanded and @nodes[from].estimate is :about(_)
    invariant @extends(old self, from) and count_expanded(@nodes) == count
    invariant if is_ready { @has_true_nodes(world, learned) }
    invariant @links.size == known + done and (old @links).is_prefix_of(@links)
    invariant every n in known..@links.size { @is_link_for(@links[n], from, moves[n - known]) }
    invariant every n in 0..done { @is_link_for(@links[known + n], from, moves[n]) }

    to = @number(world, learned, move.to)
    @links.push(Link { from, to, cost: move.cost })
  }
}

// The only place that asks a world for moves, so that claims can count the expansions.
pub fn moves_from<State: Key + Copy + Owned>(
  world: any World of State,
  state: State,
) -> List<Move<State>> {
  world.moves(state)
}

// Whether every link joins two of the nodes, and starts at an expanded one that had an estimate.
pub fn are_linked(nodes: [Node], links: [Link]) -> Bool {
  links.all(link => {
    link.to < nodes.size
      and link.from < nodes.size
      and nodes[link.from].kind is :expanded
      and nodes[link.from].estimate is :about(_)
  })
}

pub fn count_expanded(nodes: [Node]) -> Size { nodes.count(node => node.kind is :expanded) }

// The states that are waiting to be expanded, and the cheapest known way to each.
type Queue { entries: Heap<Entry> = Heap(), cheapest: List<Distance?> = [] }
  claim are_entries_for(@entries.items(), @cheapest)

type Entry { total: Distance, traveled: Distance, node: Size }

fn Queue.offer(edit self, node: Size, traveled: Distance, estimate: Estimate) {
  claim @cheapest.size <= max(old @cheapest.size, node + 1)
  claim every n in 0..@cheapest.size {
    if @has(n) { (old self).has(n) or (n == node and estimate is :about(_)) }
  }

  :about(left) = estimate else return
  total = traveled.checked_add(left) else return
  @cheapest.grow_to(node + 1, none)
  if @cheapest[node] is some(known) and known <= traveled { return }
  @entries.push(Entry { total, traveled, node }, comes_first)
  @cheapest[node] = traveled
}

fn Queue.pop(edit self) -> Entry? {
  claim @cheapest.size == old @cheapest.size
  claim if result is some(entry) { entry.node < @cheapest.size }
  claim if result is some(entry) {
    (old self).has(entry.node) and @cheapest == (old @cheapest).with_item_at(entry.node, none)
  }

  claim every entry in @entries.items() { (old @entries).items().has(entry) }
  claim if result is some(entry) { (old @entries).items().has(entry) }
  claim if result is none {
    every n in 0..@cheapest.size { not (old self).has(n) }
  }

  while @entries.pop(comes_first) is some(entry) {
    // An entry is left behind when a cheaper way is found.
    if @cheapest[entry.node].take() is not none { return entry }
  }

  none
}

// A tie goes to the state that's further along, so open ground is crossed and not flooded.
fn comes_first(a: Entry, b: Entry) -> Bool {
  (a.total, b.traveled, a.node) < (b.total, a.traveled, b.node)
}
