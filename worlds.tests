// Builds small worlds for the other tests.
import ./listed { Listed }
import ./movenow { Cost, Distance, Move }

// Each road is (from, to, cost), and state i has the estimate guesses[i].
pub fn one_way(roads: [(Int, Int, Cost)], goals: [Int], guesses: [Distance] = []) -> Listed {
  var world = Listed { exits: Map(), goals: Set.of(goals), guesses: Map() }
  for (from, to, cost) in roads { world.exits.get_or_insert(from, []).push(Move { to, cost }) }
  for state, guess in guesses { world.guesses[state] = guess }
  world
}
