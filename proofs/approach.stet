// Shows that `approach` walks up to a taken goal when that's the best way, and otherwise misses
// none.
part of movenow

proof fn approach_is_right<State: Key + Copy + Owned>(
  world: any World of State,
  before: Learned<State>,
  after: Learned<State>,
  area: Neighborhood<State>,
  corrected: [Corrected],
  around: [Corrected],
  inside: [State],
  occupied: Set<State>,
  max_steps: Limit,
) {
  spec open = Neighborhood { ..area, links: area.free_links(occupied) }

  require area.nodes.size > 0, area.nodes[0].kind is :expanded

  spec here = area.states.key_at(0)
  spec everyone = others(occupied, here)
  spec off_goals = except_goals(world, everyone)

  require area.mirrors(world, before), has_learned(world, before, after, area, corrected, inside)
  require is_solved(world, before, open, around, inside, everyone)

  claim if approach(area, corrected, occupied, max_steps) returns answer {
    match answer {
      none => before.no_way_beats(world, inside, here, off_goals, best_distance(around))
      some(:go(plan)) => occupied.has(plan.target)
        and 1 <= plan.steps.size <= max_steps
        and are_free_moves(world, here, occupied, plan.steps)
        and after.walks_up_to_goal(before, world, inside, here, occupied, max_steps, plan)
      some(:wait) => around[0].best is none and after.is_boxed_in(world, here, occupied)
      else => false
    }
  }

  if not area.has_taken_goal(occupied) {
    no_way_looks_better(world, before, open, around, inside, off_goals)
    return
  }

  links = area.hopeful_links(occupied)
  near = Neighborhood { ..area, links }
  filtering_mirrors(world, before, area, links, off_goals)
  if not (learning.correct(area.nodes, links) returns _) { return }
  hopeful = learning.correct(area.nodes, links)
  no_way_looks_better(world, before, near, hopeful, inside, off_goals)
  first = hopeful[0].best else return
  chosen_way_leads_out(world, before, near, hopeful, inside, off_goals, 0)
  way = chosen_way(near, hopeful, 0)
  only_the_end_is_taken(world, inside, here, way)

  // A best way that doesn't end at a taken goal is free, so the plan is already as good.
  if not area.is_taken_goal(first.target, occupied) {
    way_is_found(world, before, open, around, inside, everyone, 0, way)
    return
  }

  // The path is all of the way just when it enters the goal.
  path = learning.best_links(links, hopeful, max_steps)
  path_begins_chosen_way(near, hopeful, path, moves_along(area, path), path.size)
  prove (path[path.size - 1].to == first.target) == (way.size == path.size)
  if way.size > 1 {
    prove if approach(area, corrected, occupied, max_steps) returns answer {
      answer is some(:go(plan)) and plan.steps == way[..min(way.size - 1, max_steps)]
    }

    return
  }

  // The first move of any free way out would make room, so the character doesn't wait if it has
  // one.
  room = learning.make_room(open.links, corrected)
  room_is_best(world, before, after, open, corrected, occupied, room)
  if around[0].best is some(free) {
    next = open.links[free.link].to
    chosen_way_leads_out(world, before, open, around, inside, everyone, next)
    onward = chosen_way(open, around, next)
    way_is_found(world, before, area, corrected, inside, SpecSet(), next, onward)
  }
}

spec fn moves_along<State: Key + Copy + Owned>(
  area: Neighborhood<State>,
  path: [Link],
) -> [Move<State>] {
  require every link in path { link.to < area.states.size }
  claim result.size == path.size
  claim every n, link in path {
    result[n].to == area.states.key_at(link.to) and result[n].cost == link.cost
  }

  last = path.last() else return []
  moves_along(area, path[..path.size - 1])
    + [Move<State> { to: area.states.key_at(last.to), cost: last.cost }]
}

// Carries what `make_room` claims of links over to the world's moves and the new table.
proof fn room_is_best<State: Key + Copy + Owned>(
  world: any World of State,
  before: Learned<State>,
  after: Learned<State>,
  open: Neighborhood<State>,
  corrected: [Corrected],
  occupied: Set<State>,
  room: Link?,
) {
  require open.nodes.size > 0, open.nodes[0].kind is :expanded
  require open.mirrors_around(world, before, others(occupied, open.states.key_at(0)))
  require corrected.size == open.nodes.size, after.agrees_with(world, open, corrected)
  require learning.is_best_room(open.links, corrected, room)

  spec here = open.states.key_at(0)

  claim if room is some(link) {
    step = Move<State> { to: open.states.key_at(link.to), cost: link.cost }
    world.moves(here).has(step) and after.makes_room(world, here, occupied, step)
  } else {
    every move in world.moves(here) { after.room_distance(world, here, occupied, move) is none }
  }
}

// A goal is never expanded, so a way out can only meet one at its end.
proof fn only_the_end_is_taken<State: Key + Copy + Owned>(
  world: any World of State,
  inside: [State],
  start: State,
  moves: [Move<State>],
) {
  require is_way_out(world, inside, start, moves)
  require every state in inside { not world.is_goal(state) }
  claim every n in 0..moves.size - 1 { not world.is_goal(moves[n].to) }

  first = moves.first() else return
  only_the_end_is_taken(world, inside, first.to, moves[1..])
}
