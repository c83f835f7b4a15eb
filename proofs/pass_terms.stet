// The terms that pass.stet's claims and invariants are written in.
part of pass

spec fn are_in_range(nodes: [Node], links: [Link], waiting: [Entry]) -> Bool {
  (every node in nodes {
    if node.last is some(last) { last < links.size }
  })
    and (every link in links {
      link.from < nodes.size
        and (if link.previous is some(previous) { previous < links.size } else { true })
    })
    and every entry in waiting { entry.node < nodes.size }
}

pub spec data Visit { estimate: Estimate, is_expanded: Bool, exits: List<Exit> }

pub spec fn Pass.result_for(self, number: Int) -> Estimate {
  @nodes.get(number)?.best else :unreachable
}

// Each result is no higher than its state's estimate was, or than any exit's cost plus its end.
pub spec fn Pass.is_solved(self) -> Bool {
  @visits.size == @covered and every n, visit in @visits {
    @result_for(n).is_at_most(visit.estimate)
      or (visit.is_expanded and every exit in visit.exits {
        @result_for(n).is_at_most_sum(exit.cost, match exit.end {
          :covered(to) => @result_for(to)
          :uncovered(estimate) => estimate
        })
      })
  }
}

// A node's chain begins at a link into it, and goes through all the earlier ones.
spec fn are_chained(nodes: [Node], links: [Link]) -> Bool {
  (every n, node in nodes {
    if node.last is some(last) { last < links.size and links[last].to == n }
  })
    and (every n, link in links {
      link.to < nodes.size
        and (if link.previous is some(previous) {
          previous < n and links[previous].to == link.to
        } else {
          true
        })
    })
    and every n, link in links {
      every earlier in 0..n {
        links[earlier].to != link.to or is_up_to(earlier, link.previous)
      }
    }
}

spec fn is_up_to(link: Int, last: Size?) -> Bool { last is some(at) and link <= at }

spec fn is_pending(nodes: [Node], links: [Link], link: Int) -> Bool {
  nodes.get(links[link].to) is some(node) and is_up_to(link, node.last)
}

spec fn are_all_pending(nodes: [Node], links: [Link]) -> Bool {
  every n in 0..links.size { is_pending(nodes, links, n) }
}

// No entry is nearer than the search has reached, or than its node's best way out.
spec fn is_in_order(nodes: [Node], waiting: [Entry], reached: Int) -> Bool {
  is_heap(waiting, is_nearer) and every entry in waiting {
    reached <= entry.distance
      and nodes.get(entry.node)?.best is some(:about(best))
      and best <= entry.distance
  }
}

// A node with a way out waits until its links have been followed back. By then its own estimate is
// final, and each of those links has been offered.
spec fn are_accounted_for(
  nodes: [Node],
  links: [Link],
  waiting: [Entry],
  reached: Int,
  is_solving: Bool,
) -> Bool {
  (every n, node in nodes {
    if node.best is :about(best) and (node.last is not none or not is_solving) {
      any entry in waiting { entry.node == n and entry.distance == best }
    }
  })
    and every n, link in links {
      is_pending(nodes, links, n)
        or (nodes.get(link.to)?.best is some(:about(rest))
          and rest <= reached
          and was_offered(nodes, link.from, link.cost + rest))
    }
}

spec fn was_offered(nodes: [Node], n: Int, way_out: Int) -> Bool {
  nodes.get(n) is some(node) and node.best is :about(best) and best <= max(Int(node.floor), way_out)
}

spec fn has_link(links: [Link], from: Int, to: Int, cost: Int) -> Bool {
  any link in links { link.from == from and link.to == to and link.cost == cost }
}

// Every exit of every visit has become a link, or been offered.
spec fn are_recorded(nodes: [Node], links: [Link], visits: [Visit]) -> Bool {
  visits.size <= nodes.size
    and (every n in visits.size..nodes.size { nodes[n].floor == 0 })
    and every n, visit in visits {
      if visit.is_expanded {
        visit.estimate == :about(nodes[n].floor)
          and every exit in visit.exits { is_recorded(nodes, links, n, exit) }
      } else {
        nodes[n].best.is_at_most(visit.estimate)
      }
    }
}

spec fn is_recorded(nodes: [Node], links: [Link], from: Int, exit: Exit) -> Bool {
  match exit.end {
    :covered(to) => has_link(links, from, to, exit.cost)
    :uncovered(:about(rest)) => was_offered(nodes, from, exit.cost + rest)
    :uncovered(:unreachable) => true
  }
}

spec fn is_kept(links: [Link], from: Int, exit: Exit, least: Distance?) -> Bool {
  match exit.end {
    :covered(to) => has_link(links, from, to, exit.cost)
    :uncovered(:about(rest)) => least is some(distance) and distance <= exit.cost + rest
    :uncovered(:unreachable) => true
  }
}
