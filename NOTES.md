# Notes

## Open questions
None.

## Rules that must always hold
1. No call expands more states than its allowance.
2. Each step is a legal move from where the step before it ended, and none enters an occupied state.
3. The steps lead toward the most promising frontier state, by the moves that aren't into an
   occupied state. The exception is when that state isn't a goal, or there's none, and the best way
   out would fit in an Int and end at an occupied goal if the goals were free. Then that goal is the
   target, and the steps stop just short of it. If that leaves no step, the character makes room.
4. No table's estimates ever fall. Carrying one over makes another, and leaves it as it was.
5. A learned estimate never exceeds the true distance, if the user's estimates didn't.
6. The agent is never told that there's no route when there is one.
7. The agent works its way out of dead ends: in a finite world where a goal can always still be
   reached, it arrives, however poor the estimates and however small the allowance, unless a
   call fails. Here and in rule 10, that's promised only once other characters are out of the way.
8. Every call ends without a panic. Only `decide` and `decide_around` can fail, and only if even the
   best way onward looks longer than an Int can hold. A call that fails changes nothing.
9. Rules 5 and 6 hold in the present world through any mix of calls, even in the middle of a pass.
   Moves may vanish or get dearer between calls. After any other change, the caller has to carry the
   table over, since a table doesn't notice. Who stands where is no part of the world: a true
   distance or a route may go through an occupied state.
10. In a finite world that has stopped changing, an agent that revises and decides on every tick
    ends its trip: it arrives, or gets `:no_route` if it's cut off, unless a call fails. Without
    `revise`, the caller limits the trip. Arrival isn't promised in an endless world, or past a
    one-way trap.
11. With nothing occupied, `decide_around` gives just the answer and the table that `decide` does.

## Other rules
- The most promising frontier state is the one that's reached by always taking the move with the
  least cost plus corrected estimate. If the estimates are consistent (no move lowers one by more
  than it costs), it has the least cost to get there plus estimate. Otherwise a route counts as no
  better than the worst-looking state on it. They may not be consistent in the middle of a pass.
- A goal's estimate is 0, whatever the user's function says, and a goal is never expanded.
- The lookahead expands next the state with the least cost so far plus estimate. A tie goes to the
  one that's further along, and then to the one that was found first. A state is expanded only once,
  so a cheaper way to it that turns up later doesn't move up the states beyond it.
- The lookahead stops early when a goal is the next state that it would expand.
- A state whose cost so far plus estimate doesn't fit in an Int isn't expanded. An estimate that
  would rise past the largest Int stops there.
- Between moves that look equally good, one that leads toward a goal wins, then one whose target has
  the lower estimate, and then the one that the world listed first.
- A plan stops at the frontier, even if `max_steps` would allow more.
- A state that's found to have no route is remembered as unreachable, and never expanded again.
- `decide_around` expands the states, and picks the plan, that `decide` would without the moves into
  occupied states, but for rule 3's exception. `here` never counts as occupied. Its work doesn't
  grow with the set's size, and only a call that meets an occupied goal pays for the exception.
- The way to an occupied goal goes through those same expanded states, with the usual ties.
- To make room is to take one step: the free move to another state with the least cost plus
  estimate, by the table after the call, and the first listed on a tie. A move to an unreachable
  state doesn't count, nor one whose sum doesn't fit in an Int. With no such move, there's no plan.
- It learns from all the moves of the states that it expanded, with each occupied state at the
  frontier. So a detour or a wait never gets into the table, and the plan goes by corrected
  estimates of its own, which aren't kept.
- With no plan, it gives `:no_route` if there'd be no way onward even with the others gone, and
  otherwise `:wait`. An occupied state that's known to be unreachable isn't a way onward.
- It fails just when there's a free way onward and every way, free or not, is too long for an Int.
  So it waits if the only free ways are too long and a blocked one fits, unless rule 3's exception
  gives it a step.
- A table is saved as a list of (state, distance) pairs, with none for unreachable. One that repeats
  a state or has a negative distance is refused. Nothing checks that it was learned in this world.
- A pass of `revise` covers the states that are raised or set aside at its first call. It expands
  each at most once, and never a goal or a state that's known to be unreachable.
- When a pass ends, each covered state's estimate is the least, over its moves, of cost plus the
  resulting estimate where the move ends, or what it was if that's higher. It's unreachable if it
  has no way to a goal, nor to an uncovered state that isn't unreachable. Other states are
  unchanged, and only estimates that rose get entries. With `decide` between the slices, estimates
  end at least that high, if the world stayed the same.
- A pass over n states takes at most 4 × ⌈n / allowance⌉ + 1 calls. The work of each follows its
  allowance and not the table's size, apart from storage growing. In one that expands nothing, each
  unit of allowance pays for the covered states' average number of moves, and each may use a heap.
- `carry_over` expands nothing, and takes about as long as a copy at most. The new table has nothing
  raised and no pass under way. Every state that was raised, unreachable or set aside is set aside
  in it, until a pass ends.
- Saving and `==` concern estimates only. A loaded table has nothing set aside and no pass under
  way.
