// Works out new estimates for a table's states, by Dijkstra's algorithm from their edge inward, a
// little at a time. It finds what learning.stet would, but can stop after any step.
//
// A state is known here only by its number, so a pass owns nothing that's slow to let go of.
part proofs/pass_terms

import ./movenow { Cost, Distance, Estimate }

// The stages come in this order, and each takes at most one turn for each covered state.
pub type Stage = preparing | visiting | solving | storing | over

// A move, as a pass sees it: to a covered state's number, or to the estimate of any other state.
pub data Exit { cost: Cost, end: End }
pub type End = covered(Size) | uncovered(Estimate)

pub type Pass {
  pub readonly covered: Size = 0,
  pub readonly visited: Size = 0,
  pub readonly stored: Size = 0,
  nodes: List<Node> = [],
  links: List<Link> = [],
  waiting: Heap<Entry> = Heap(),

  // What each visit was told, and the distance up to which estimates are final.
  pub readonly visits: ProofOnly<List<Visit>> = proof_only([]),
  reached: ProofOnly<Distance> = proof_only(0),
}
  claim @visited <= @nodes.size <= @covered and @stored <= @covered and @visits.size == @visited
  claim are_in_range(@nodes, @links, @waiting.items())
  claim are_chained(@nodes, @links) and is_in_order(@nodes, @waiting.items(), @reached)
  claim @visited == @covered or (@reached == 0 and are_all_pending(@nodes, @links))
  claim are_accounted_for(@nodes, @links, @waiting.items(), @reached, @visited == @covered)
  claim are_recorded(@nodes, @links, @visits)

// `floor` is the state's estimate when it was visited, and `best` is its best way out so far. The
// links into it that are still to be followed back form a chain, which begins at `last`.
type Node { floor: Distance = 0, best: Estimate = :unreachable, last: Size? = none }
type Link { from: Size, to: ProofOnly<Size>, cost: Cost, previous: Size? }
type Entry { distance: Distance, node: Size }

pub fn Pass.new() -> Pass { Pass {} }

// The lists keep their memory, since giving it back takes time that follows their size.
pub fn Pass.reset(edit self, covered: Size) {
  claim @covered == covered and @visited == 0

  @nodes.clear()
  @links.clear()
  @waiting.clear()
  @covered = covered
  @visited = 0
  @stored = 0
  @visits = proof_only([])
  @reached = proof_only(0)
}

pub fn Pass.stage(self) -> Stage {
  if @nodes.size < @covered { return :preparing }
  if @visited < @covered { return :visiting }
  if not @waiting.is_empty() { return :solving }
  if @stored < @covered { :storing } else { :over }
}

// Even filling a list with a node for each state would be too much for one call.
pub fn Pass.prepare(edit self) {
  require @stage() is :preparing

  @nodes.push(Node {})
}

// Visits the next state, whose estimate can't rise.
pub fn Pass.skip(edit self, estimate: Estimate) {
  require @stage() is :visiting
  claim @visits == old @visits + [Visit { estimate, is_expanded: false, exits: [] }]

  if estimate is :about(distance) { offer(edit @nodes, edit @waiting, @visited, distance) }
  @visits = proof_only(@visits + [Visit { estimate, is_expanded: false, exits: [] }])
  @visited += 1
}

// Visits the next state, given its estimate and all of its moves.
pub fn Pass.visit(edit self, floor: Distance, exits: [Exit]) {
  spec visit = Visit { estimate: :about(floor), is_expanded: true, exits }

  require @stage() is :visiting
  require exits.all(exit => if exit.end is :covered(to) { to < @covered } else { true })
  claim @visits == old @visits + [visit]

  from = @visited
  @nodes[from].floor = floor
  var least: Distance? = none
  for done, exit in exits {
    invariant @nodes.size == @covered and are_in_range(@nodes, @links, @waiting.items())
    invariant are_chained(@nodes, @links) and are_all_pending(@nodes, @links)
    invariant (old @links).is_prefix_of(@links)
    invariant every n, node in @nodes {
      node.best == (old @nodes)[n].best
        and node.floor == (if n == from { floor } else { (old @nodes)[n].floor })
    }

    invariant every n in 0..done { is_kept(@links, from, exits[n], least) }

    match exit.end {
      :covered(to) => {
        @links.push(Link { from, to: proof_only(to), cost: exit.cost, previous: @nodes[to].last })
        @nodes[to].last = @links.size - 1
      }
      :uncovered(:about(rest)) => {
        distance = through(exit.cost, rest)
        least = min(least else distance, distance)
      }
      :uncovered(:unreachable) => {}
    }
  }

  if least is some(distance) { offer(edit @nodes, edit @waiting, from, distance) }
  @visits = proof_only(@visits + [visit])
  @visited += 1
}

// Solving takes at most one step for each visit's entry, and two for each link: to follow it, and
// to drop the entry that it adds. A turn is one state's share of those. It isn't all the links into
// one state, since every other state might lead there.
pub fn Pass.solve(edit self) {
  require @stage() is :solving

  for _ in 0..1 + 2 * @links.size.ceil_div(@covered) { @step() }
}

// The nearest entry stays in the heap until all the links into its node have been followed back.
fn Pass.step(edit self) {
  require @visited == @covered

  nearest = @waiting.peek() else return
  @reached = proof_only(nearest.distance)
  if @nodes[nearest.node].last is some(last) {
    link = @links[last]
    @nodes[nearest.node].last = link.previous
    offer(edit @nodes, edit @waiting, link.from, through(link.cost, nearest.distance))
  } else {
    @waiting.pop(is_nearer)
  }
}

// The next state's new estimate. It's unreachable if no way out was found.
pub fn Pass.next_result(edit self) -> Estimate {
  require @stage() is :storing
  claim result == (old self).result_for(old @stored) and (old self).is_solved()

  @stored += 1
  @nodes[@stored - 1].best
}

fn offer(edit nodes: List<Node>, edit waiting: Heap<Entry>, node: Size, way_out: Distance) {
  require node < nodes.size

  // Guesses can disagree, so the way out may look shorter than the old estimate.
  distance = max(nodes[node].floor, way_out)
  if nodes[node].best is :about(best) and best <= distance { return }
  nodes[node].best = :about(distance)
  waiting.push(Entry { distance, node }, is_nearer)
}

// An estimate stops at the largest Int, which is still no more than the truth.
fn through(cost: Cost, rest: Distance) -> Distance { cost.checked_add(rest) else Int.max_value() }

fn is_nearer(a: Entry, b: Entry) -> Bool { a.distance < b.distance }
