# Notes

## Open questions
- **Which frontier state is the "most promising"?** SPEC.md doesn't say. Here each step is the move
  with the least cost plus corrected estimate, and the target is the frontier state that such steps
  lead to. If the user's estimates are consistent (no move lowers one by more than it costs), that
  is the usual choice: the least cost to get there plus estimate. Otherwise a route counts as no
  better than the worst-looking state on it, so a low guess can't hide what's known on the way there.
- **What if no goal can be reached, and the agent's region is larger than its allowance?** A call
  can't see that, so the agent keeps moving and its estimates keep rising. The caller has to limit
  the trip.
- **Must an agent arrive in an endless world?** Here it needn't. Each call keeps rules 1 to 6, but
  unexplored ground can look better than the way back for ever.
- **Should a table notice that it's being used with another world or goal?** Here it can't, so after
  a door opens, a state that was unreachable still gets `:no_route`. The caller has to start a new
  table.

## Rules that must always hold
1. No call expands more states than its allowance.
2. Each step is a legal move from where the step before it ended.
3. The steps lead toward the most promising frontier state.
4. A learned estimate never falls.
5. A learned estimate never exceeds the true distance, if the user's estimates didn't.
6. The agent is never told that there's no route when there is one.
7. The agent works its way out of dead ends: in a finite world where a goal can always still be
   reached, it arrives, however poor the estimates and however small the allowance, unless a
   call fails.
8. Every call ends without a panic, and only fails if even its best way onward looks longer than an
   Int can hold. A call that fails changes nothing.
9. Rules 5 and 6 still hold if moves vanish or get dearer between calls.

## Other rules
- A goal's estimate is 0, whatever the user's function says, and a goal is never expanded.
- The lookahead expands next the state with the least cost so far plus estimate. A tie goes to the
  one that's further along, and then to the one that was found first. A state is expanded only once,
  so a cheaper way to it that turns up later doesn't move up the states beyond it.
- The lookahead stops early when a goal is the next state that it would expand.
- A state whose cost so far plus estimate doesn't fit in an Int isn't expanded. An estimate that
  would rise past the largest Int stops there.
- Between moves that look equally good, one that leads toward a goal wins, then one whose target has
  the lower estimate, and then the one that the world listed first.
- A plan stops at the frontier, even if `max_steps` would allow more.
- A state that's found to have no route is remembered as unreachable, and never expanded again.
- A table is saved as a list of (state, distance) pairs, with none for unreachable. One that repeats
  a state or has a negative distance is refused. Nothing checks that it was learned in this world.
