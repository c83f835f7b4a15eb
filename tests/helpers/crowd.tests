// Plays characters that take turns to move, and share one set of occupied states.
import /movenow { DecisionAround, Learned, Limit, World }

pub data Character<State: Key + Copy + Owned> {
  here: State,
  team: Size,                             // Which of the worlds and tables it uses.
  trail: List<State> = [],                // The states that it has stepped to.
  ending: DecisionAround<State>? = none,  // `:at_goal` or `:no_route`, once it has had one.
}

pub data Crowd<State: Key + Copy + Owned> {
  characters: List<Character<State>>,
  tables: List<Learned<State>>,
  allowance: Limit,
  revising: Limit? = none,  // The allowance for a slice of a pass before each turn.
  does_stay: Bool = false,  // Whether a character stays on the map once its trip has ended.
}

// Characters with one goal and one table.
pub fn Crowd.sharing(starts: [State], allowance: Limit) -> Crowd<State> {
  characters = starts.map(here => Character<State> { here, team: 0 })
  Crowd { characters, tables: [Learned.new()], allowance }
}

// Characters with a goal and a table each.
pub fn Crowd.separate(starts: [State], allowance: Limit) -> Crowd<State> {
  characters = List.filled_by(starts.size, team => Character<State> { here: starts[team], team })
  Crowd { characters, tables: List.filled(starts.size, Learned<State>.new()), allowance }
}

// Gives each character a turn on every tick, as README.md's loop does. Each team has a world.
pub fn Crowd.play(edit self, worlds: [any World of State], ticks: Size) {
  var occupied = Set<State>()
  for character in @characters {
    if @does_stay or character.ending is none { occupied.add(character.here) }
  }

  for _ in 0..ticks {
    for edit character in @characters {
      if character.ending is not none { continue }
      world = worlds[character.team]
      edit learned = @tables[character.team]
      if @revising is some(slice) { _ = learned.revise(world, slice) }

      decision = learned.decide_around(world, character.here, occupied, @allowance)
      match decision {
        :wait => {}
        :at_goal | :no_route => {
          character.ending = decision
          if not @does_stay { _ = occupied.swap_remove(character.here) }
        }
        :go(plan) => {
          // Stet 55 can't build an `expect` that would print a generic State which is a tuple.
          is_free = not occupied.has(plan.steps[0].to)
          expect is_free

          _ = occupied.swap_remove(character.here)
          character.here = plan.steps[0].to
          occupied.add(character.here)
          character.trail.push(character.here)
        }
      }
    }
  }
}

pub fn Crowd.has_arrived(self) -> Bool {
  @characters.all(character => character.ending == :at_goal)
}

pub fn Crowd.is_cut_off(self) -> Bool {
  @characters.all(character => character.ending == :no_route)
}
