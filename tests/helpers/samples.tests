// Random small worlds, and their true distances. Nothing here calls the package's code.
import random
import /movenow { Cost, Distance }
import /listed { Listed }
import ./worlds { one_way }

// Consistent guesses never drop by more than a move costs. Low ones are only never too high.
pub type Guesses = consistent | low | wild

// `truth` has each state's real distance, or none if it can't reach a goal.
pub data Sample { world: Listed, truth: List<Int?> }

// If `is_safe`, a ring of one-way roads lets every state reach a goal. Costs are small, for ties.
pub fn sample(edit rng: random.Rng, guesses: Guesses, is_safe: Bool) -> Sample {
  size = 2 + rng.below(14)
  var roads = List<(Int, Int, Cost)>()
  for _ in 0..rng.below(3 * size) {
    (from, to) = (rng.below(size), rng.below(size))
    roads.push((from, to, 1 + rng.below(4)))
    if rng.below(2) == 0 { roads.push((to, from, 1 + rng.below(4))) }
  }

  if is_safe {
    for from in 0..size { roads.push((from, (from + 1) % size, 1 + rng.below(9))) }
  }

  goals = List.filled_by(1 + rng.below(2), _ => rng.below(size))
  truth = distances(size, roads, goals)
  quarters = rng.below(5)
  guessed: List<Distance> = truth.map(distance => match guesses {
    :consistent => Distance((distance else 999) * quarters / 4)
    :low => Distance(rng.below((distance else 20) + 1))
    :wild => Distance(rng.below(30))
  })

  Sample { world: one_way(roads, goals, guessed), truth }
}

// The same goals and guesses, but a fifth of the moves have gone, and most of the rest cost more.
pub fn Sample.made_harder(self, edit rng: random.Rng) -> Sample {
  var roads = List<(Int, Int, Cost)>()
  for from, moves in @world.exits {
    for move in moves {
      if rng.below(5) > 0 { roads.push((from, move.to, move.cost + rng.below(3))) }
    }
  }

  goals = @world.goals.keys()
  world = one_way(roads, goals, @world.guesses.values())
  Sample { world, truth: distances(@truth.size, roads, goals) }
}

// Up to about half of a sample's states.
pub fn some_states(edit rng: random.Rng, size: Size) -> Set<Int> {
  Set.of(List<Int>.filled_by(rng.below(2 + size / 2), _ => rng.below(size)))
}

fn distances(size: Size, roads: [(Int, Int, Cost)], goals: [Int]) -> List<Int?> {
  var known = List<Int?>.filled_by(size, state => if goals.has(state) { 0 } else { none })
  for _ in 0..size {
    for (from, to, cost) in roads {
      rest = known[to] else continue
      if known[from] is some(best) and best <= cost + rest { continue }
      known[from] = cost + rest
    }
  }

  known
}
