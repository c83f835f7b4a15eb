// The terms that lookahead.stet's claims and invariants are written in.
part of lookahead

pub spec fn Neighborhood.begins_at(self, start: State) -> Bool {
  @states.size > 0 and @states.key_at(0) == start
}

pub spec fn Neighborhood.expanded_states(self) -> [State] {
  claim @has_expanded(result)

  @states.keys().filter(state => @states.position(state) is some(n) and @nodes[n].kind is :expanded)
}

// Its expanded nodes are just the states `inside`.
pub spec fn Neighborhood.has_expanded(self, inside: [State]) -> Bool {
  (every state in inside { @states.has(state) })
    and every n, node in @nodes { (node.kind is :expanded) == inside.has(@states.key_at(n)) }
}

// The nodes say what the world and the table do, and the links are just the expanded states' moves.
pub spec fn Neighborhood.mirrors(self, world: any World of State, learned: Learned<State>) -> Bool {
  @has_true_nodes(world, learned) and @has_only_moves(world) and @has_all_moves(world)
}

// Like `mirrors`, but without the moves into blocked states.
pub spec fn Neighborhood.mirrors_around(
  self,
  world: any World of State,
  learned: Learned<State>,
  blocked: SpecSet<State>,
) -> Bool {
  @has_true_nodes(world, learned)
    and @has_only_moves(world)
    and (every link in @links { not blocked.has(@states.key_at(link.to)) })
    and every n, node in @nodes {
      if node.kind is :expanded { @has_free_moves_of(world, blocked, n) }
    }
}

// It has the earlier neighborhood's nodes, with just `from` newly expanded.
spec fn Neighborhood.extends(self, earlier: Neighborhood<State>, from: Int) -> Bool {
  every n, node in @nodes {
    if n < earlier.nodes.size {
      @states.key_at(n) == earlier.states.key_at(n)
        and node.estimate == earlier.nodes[n].estimate
        and (if n == from { node.kind is :expanded } else { node.kind == earlier.nodes[n].kind })
    } else {
      node.kind is not :expanded
    }
  }
}

spec fn Neighborhood.has_true_nodes(
  self,
  world: any World of State,
  learned: Learned<State>,
) -> Bool {
  @nodes.size == @states.size and every n, node in @nodes {
    node.estimate == learned.estimate(world, @states.key_at(n))
      and (node.kind is :goal) == world.is_goal(@states.key_at(n))
  }
}

spec fn Neighborhood.has_only_moves(self, world: any World of State) -> Bool {
  every link in @links {
    any move in world.moves(@states.key_at(link.from)) { @is_link_for(link, link.from, move) }
  }
}

spec fn Neighborhood.has_all_moves(self, world: any World of State) -> Bool {
  every n, node in @nodes {
    if node.kind is :expanded {
      every move in world.moves(@states.key_at(n)) {
        any link in @links { @is_link_for(link, n, move) }
      }
    }
  }
}

pub spec fn Neighborhood.has_free_moves_of(
  self,
  world: any World of State,
  blocked: SpecSet<State>,
  node: Int,
) -> Bool {
  every move in world.moves(@states.key_at(node)) {
    if not blocked.has(move.to) {
      any link in @links { @is_link_for(link, node, move) }
    }
  }
}

pub spec fn Neighborhood.is_link_for(self, link: Link, from: Int, move: Move<State>) -> Bool {
  link.from == from
    and link.cost == move.cost
    and link.to < @states.size
    and @states.key_at(link.to) == move.to
}

// Each entry's node has a place in `cheapest`, and each node that's waiting has an entry.
spec fn are_entries_for(entries: [Entry], cheapest: [Distance?]) -> Bool {
  (every entry in entries { entry.node < cheapest.size }) and every n in 0..cheapest.size {
    cheapest[n] is none or any entry in entries { entry.node == n }
  }
}

spec fn Queue.has(self, node: Int) -> Bool {
  0 <= node < @cheapest.size and @cheapest[node] is not none
}

spec fn Queue.has_only_free<State: Key + Copy + Owned>(
  self,
  area: Neighborhood<State>,
  occupied: Set<State>,
) -> Bool {
  every n in 0..area.nodes.size { not @has(n) or not area.is_occupied(n, occupied) }
}

spec fn Queue.has_only_open(self, nodes: [Node]) -> Bool {
  every n in 0..@cheapest.size {
    if @has(n) {
      nodes[n].kind is not :expanded and nodes[n].estimate is :about(_)
    }
  }
}
