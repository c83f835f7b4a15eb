// The terms that lookahead.stet's claims and invariants are written in.
part of lookahead

pub spec fn Neighborhood.begins_at(self, start: State) -> Bool {
  @states.size > 0 and @states.key_at(0) == start
}

// The nodes say what the world and the table do, and the links are just the expanded states' moves.
pub spec fn Neighborhood.mirrors(self, world: any World of State, learned: Learned<State>) -> Bool {
  @has_true_nodes(world, learned)
    and are_linked(@nodes, @links)
    and @has_only_moves(world)
    and @has_all_moves(world)
}

spec fn Neighborhood.has_true_nodes(
  self,
  world: any World of State,
  learned: Learned<State>,
) -> Bool {
  @nodes.size == @states.size and every n, node in @nodes {
    node.estimate == learned.estimate(world, @states.key_at(n))
      and (node.kind is :goal) == world.is_goal(@states.key_at(n))
  }
}

spec fn Neighborhood.has_only_moves(self, world: any World of State) -> Bool {
  every link in @links {
    any move in world.moves(@states.key_at(link.from)) { @is_link_for(link, link.from, move) }
  }
}

spec fn Neighborhood.has_all_moves(self, world: any World of State) -> Bool {
  every n, node in @nodes {
    if node.kind is :expanded {
      every move in world.moves(@states.key_at(n)) {
        any link in @links { @is_link_for(link, n, move) }
      }
    }
  }
}

spec fn Neighborhood.is_link_for(self, link: Link, from: Int, move: Move<State>) -> Bool {
  link.from == from
    and link.cost == move.cost
    and link.to < @states.size
    and @states.key_at(link.to) == move.to
}
