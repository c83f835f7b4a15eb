// Generic code is proved for the types that it's given, so this gives it a world that can be any
// finite graph.
import ./listed { Listed }
import ./movenow { Decision, Learned, Limit }

pub fn decide(
  edit learned: Learned<Int>,
  world: Listed,
  here: Int,
  allowance: Limit,
  max_steps: Limit,
) -> Decision<Int> {
  // This counts in the world itself, so no expansion can go round it.
  claim Listed.moves.calls.size <= allowance

  learned.decide(world, here, allowance, max_steps)
}
