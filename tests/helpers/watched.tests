// Lets the other tests see which states a call expands, and what it does to their estimates.
import /listed { Listed }
import ./model { endless }
import /movenow { Distance, Learned, Move, World }

pub port Watch {
  expanded(state: Int)
}

pub data Notebook { states: List<Int> = [] }

pub Notebook is Watch {
  fn expanded(edit self, state: Int) { @states.push(state) }
}

pub data Watched { world: Listed }

pub Watched is World {
  State = Int

  fn moves(self, state: Int) -> List<Move<Int>> {
    Watch.expanded(state)
    @world.moves(state)
  }

  fn is_goal(self, state: Int) -> Bool { @world.is_goal(state) }
  fn estimate(self, state: Int) -> Distance { @world.estimate(state) }
}

pub fn estimates(learned: Learned<Int>, world: Listed, size: Size) -> List<Int> {
  List.filled_by(size, state => match learned.estimate(world, state) {
    :about(distance) => Int(distance)
    :unreachable => endless
  })
}
