# Notes

## Rules that must always hold
1. No call expands more states than its allowance.
2. Each step is a legal move from where the step before it ended, and none enters an occupied state.
3. The steps lead toward the most promising frontier state, by the moves that aren't into an
   occupied state. The exception is when that state isn't a goal, or there's none, and the best way
   out would fit in an Int and end at an occupied goal if the goals were free. Then that goal is the
   target, and the steps stop just short of it. If that leaves no step, the character makes room.
4. No table's estimates ever fall. Carrying one over makes another, and leaves it as it was.
5. A learned estimate never exceeds the true distance if the user's estimates didn't, and the agent
   is never told that there's no route when there is one. Both hold through any mix of calls, even
   in the middle of a pass, and as moves vanish or get dearer. After any other change, they hold
   once the table is carried over. A true distance or a route may go through an occupied state.
6. In a finite world that has stopped changing, with other characters out of the way, the agent
   works its way out of dead ends unless a call fails. If a goal can always still be reached, it
   arrives, however poor the estimates and however small the allowance. If it revises on every
   tick, it either arrives or gets `:no_route` because it's cut off.
7. Every call ends without a panic. Only `decide` and `decide_around` can fail, and only if even the
   best way onward looks longer than an Int can hold. A call that fails changes nothing.
8. With nothing occupied, `decide_around` gives just the answer and the table that `decide` does.

## Other rules
- A goal's estimate is 0, whatever the user's function says. No call expands a goal, or a state
  that's known to be unreachable.
- The lookahead expands next the state with the least cost so far plus estimate. A tie goes to the
  one that's further along, and then to the one that was found first. A state is expanded only once,
  so a cheaper way to it that turns up later doesn't move up the states beyond it.
- A state whose cost so far plus estimate doesn't fit in an Int isn't expanded. An estimate that
  would rise past the largest Int stops there.
- Between moves that look equally good, one that leads toward a goal wins, then one whose target has
  the lower estimate, and then the one that the world listed first. That includes the way to a taken
  goal, but a tie between moves that would make room just goes to the first listed.
- A move can't make room if it ends at an unreachable state, or if its cost plus estimate doesn't
  fit in an Int.
- `decide_around` learns from all the moves of the states that it expanded, with each occupied state
  at the frontier. Its plan goes by corrected estimates of its own, which aren't kept.
- With no plan, `decide_around` gives `:no_route` if there'd be no way onward even with the others
  gone, and otherwise `:wait`. An occupied state that's known to be unreachable isn't a way onward.
- When a pass ends, a covered state is unreachable if it has no way to a goal, nor to an uncovered
  state that isn't unreachable. Only the covered states whose estimates rose get entries. With
  `decide` between the slices, estimates end no lower than without, if the world stayed the same.
- A table is saved as a list of (state, distance) pairs, with none for unreachable. One that repeats
  a state or has a negative distance is refused. Nothing checks that it was learned in this world.
