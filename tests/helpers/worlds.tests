// Builds small worlds for the other tests.
import /listed { Listed }
import /movenow { Cost, Distance, Move }

// Each road is (from, to, cost), and state i has the estimate guesses[i].
pub fn one_way(roads: [(Int, Int, Cost)], goals: [Int], guesses: [Distance] = []) -> Listed {
  var world = Listed { exits: Map(), goals: Set.of(goals), guesses: Map() }
  for (from, to, cost) in roads { world.exits.get_or_insert(from, []).push(Move { to, cost }) }
  for state, guess in guesses { world.guesses[state] = guess }
  world
}

pub fn two_way(roads: [(Int, Int, Cost)], goals: [Int], guesses: [Distance] = []) -> Listed {
  one_way(roads + roads.map(((from, to, cost)) => (to, from, cost)), goals, guesses)
}

// States 0 to `length` in a row, with the goal at the far end and no estimates.
pub fn row(length: Size) -> Listed {
  two_way(List.filled_by(length, state => (state, state + 1, Cost(1))), goals: [length])
}

pub fn is_beside_goal(world: Listed, state: Int) -> Bool {
  world.moves(state).any(move => world.is_goal(move.to))
}
