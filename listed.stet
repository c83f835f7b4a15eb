// A world that's written out in full, so that it can be any finite graph with any estimates.
import ./movenow { Distance, Move, World }

pub data Listed { exits: Map<Int, List<Move<Int>>>, goals: Set<Int>, guesses: Map<Int, Distance> }

pub Listed is World {
  State = Int

  fn moves(self, state: Int) -> List<Move<Int>> { @exits.get(state) else [] }
  fn is_goal(self, state: Int) -> Bool { @goals.has(state) }
  fn estimate(self, state: Int) -> Distance { @guesses.get(state) else 0 }
}
