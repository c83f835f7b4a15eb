// Shows that `decide_around` takes the best detour, or walks up to a taken goal if that's its best
// way. Unlike target.stet, this can't go by the new table, which never gets those ways' estimates.
part of movenow

proof fn answer_is_right<State: Key + Copy + Owned>(
  world: any World of State,
  before: Learned<State>,
  after: Learned<State>,
  area: Neighborhood<State>,
  for_detour: [Corrected],
  for_table: [Corrected],
  occupied: Set<State>,
  max_steps: Limit,
) {
  spec inside = area.expanded_states()
  spec free = area.free_links(occupied)

  require area.mirrors(world, before), has_learned(world, before, after, area, for_table, inside)
  require area.nodes.size > 0, area.nodes[0].kind is :expanded
  require learning.is_solution(area.nodes, free, for_detour),
    learning.are_in_range(free, for_detour)

  spec here = area.states.key_at(0)

  claim if plan_around(area, free, for_detour, for_table, occupied, max_steps) returns answer {
    match answer {
      some(plan) => after.is_plan_around(before, world, inside, here, occupied, max_steps, plan)
      none => after.has_to_wait(before, world, inside, here, occupied)
    }
  }

  blocked = others(occupied, here)
  open = Neighborhood { ..area, links: free }
  filtering_mirrors(world, before, area, free, blocked)
  no_way_looks_better(world, before, open, for_detour, inside, blocked)
  approach_is_right(world, before, area, for_detour, inside, occupied, max_steps)
  if not (planning.approach_taken_goal(area, for_detour, occupied, max_steps) returns _) { return }

  approach = planning.approach_taken_goal(area, for_detour, occupied, max_steps) else {
    if for_detour[0].best is none { return }
    chosen_way_leads_out(world, before, open, for_detour, inside, blocked, 0)
    best_plan_follows_chosen_way(open, for_detour, max_steps)
    return
  }

  if not approach.path.is_empty() {
    prove if plan_around(area, free, for_detour, for_table, occupied, max_steps) returns answer {
      answer is some(plan) and plan.steps == moves_along(area, approach.path)
    }

    return
  }

  room_is_best(world, before, after, open, for_table, occupied, learning.make_room(free, for_table))

  // The first move of any detour would make room, so the character doesn't wait if it has one.
  if for_detour[0].best is some(first) {
    next = free[first.link].to
    chosen_way_leads_out(world, before, open, for_detour, inside, blocked, next)
    onward = chosen_way(open, for_detour, next)
    way_is_found(world, before, area, for_table, inside, SpecSet(), next, onward)
  }
}

// An approach is the start of a best way to a taken goal. If there's none, the detour either leads
// to a goal or is as good as any way to one that's taken.
proof fn approach_is_right<State: Key + Copy + Owned>(
  world: any World of State,
  before: Learned<State>,
  area: Neighborhood<State>,
  for_detour: [Corrected],
  inside: [State],
  occupied: Set<State>,
  max_steps: Limit,
) {
  require area.mirrors(world, before), area.nodes.size > 0, area.nodes[0].kind is :expanded

  spec here = area.states.key_at(0)
  spec blocked = others(occupied, here)
  spec off_goals = except_goals(world, blocked)
  spec open = Neighborhood { ..area, links: area.free_links(occupied) }

  require is_solved(world, before, open, for_detour, inside, blocked)

  spec sees_free_goal = for_detour[0].best is some(best) and area.nodes[best.target].kind is :goal

  claim if planning.approach_taken_goal(area, for_detour, occupied, max_steps) returns answer {
    match answer {
      none => sees_free_goal
        or before.no_way_beats(world, inside, here, off_goals, best_distance(for_detour))
      some(approach) => {
        goal = area.states.key_at(approach.goal)
        steps = moves_along(area, approach.path)
        world.is_goal(goal)
          and occupied.has(goal)
          and are_free_moves(world, here, occupied, steps)
          and any way: Way<State> {
            before.best_outlook(world, inside, here, off_goals, way.moves) is some(outlook)
              and outlook <= Int.max_value()
              and end_of(here, way.moves) == goal
              and steps.size == min(way.moves.size - 1, max_steps)
              and steps.is_prefix_of(way.moves)
          }
      }
    }
  }

  if sees_free_goal { return }
  if not area.has_taken_goal(occupied) {
    no_way_looks_better(world, before, open, for_detour, inside, off_goals)
    return
  }

  links = area.links_if_goals_were_free(occupied)
  near = Neighborhood { ..area, links }
  filtering_mirrors(world, before, area, links, off_goals)
  if not (learning.correct(area.nodes, links) returns _) { return }
  for_approach = learning.correct(area.nodes, links)
  no_way_looks_better(world, before, near, for_approach, inside, off_goals)
  first = for_approach[0].best else return
  chosen_way_leads_out(world, before, near, for_approach, inside, off_goals, 0)
  way = chosen_way(near, for_approach, 0)
  only_the_end_is_taken(world, inside, here, way)

  // A best way that doesn't end at a taken goal is free, so the detour is already as good.
  if not area.is_taken_goal(first.target, occupied) {
    way_is_found(world, before, open, for_detour, inside, blocked, 0, way)
    return
  }

  // The path is all of the way just when it enters the goal.
  path = learning.best_links(links, for_approach, max_steps)
  path_begins_chosen_way(near, for_approach, path, moves_along(area, path), path.size)
  prove (path[path.size - 1].to == first.target) == (way.size == path.size)
  prove if planning.approach_taken_goal(area, for_detour, occupied, max_steps) returns answer {
    answer is some(approach)
      and moves_along(area, approach.path) == way[..min(way.size - 1, max_steps)]
  }
}

// Carries what `make_room` claims of links over to the world's moves and the new table.
proof fn room_is_best<State: Key + Copy + Owned>(
  world: any World of State,
  before: Learned<State>,
  after: Learned<State>,
  open: Neighborhood<State>,
  corrected: [Corrected],
  occupied: Set<State>,
  room: Link?,
) {
  require open.nodes.size > 0, open.nodes[0].kind is :expanded
  require open.mirrors_around(world, before, others(occupied, open.states.key_at(0)))
  require corrected.size == open.nodes.size, after.agrees_with(world, open, corrected)
  require learning.is_best_room(open.links, corrected, room)

  spec here = open.states.key_at(0)

  claim if room is some(link) {
    step = Move<State> { to: open.states.key_at(link.to), cost: link.cost }
    world.moves(here).has(step) and after.makes_room(world, here, occupied, step)
  } else {
    every move in world.moves(here) { after.room_distance(world, here, occupied, move) is none }
  }
}

// A goal is never expanded, so a way out can only meet one at its end.
proof fn only_the_end_is_taken<State: Key + Copy + Owned>(
  world: any World of State,
  inside: [State],
  start: State,
  moves: [Move<State>],
) {
  require is_way_out(world, inside, start, moves)
  require every state in inside { not world.is_goal(state) }
  claim every n in 0..moves.size - 1 { not world.is_goal(moves[n].to) }

  first = moves.first() else return
  only_the_end_is_taken(world, inside, first.to, moves[1..])
}
