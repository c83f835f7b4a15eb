# Reviews

## 2027-01-08, at 03bf3d3

**No bug found.** Everything was tried from a separate program that imports the package.

- 600,000 random calls, changes, saves and carry-overs in 10,000 runs agreed with a new model in
  Python. They had odd Text states, many ties, loops, repeated moves, guesses that disagree, and
  costs, guesses and allowances up to the largest Int.
- All 734 random crowds that shared a goal and a table ended their trips, in 12 by 12 mazes.
- An agent that revised got `:no_route` in sealed grids of up to 200 by 200.
- A plan of a million steps, and a state with a million moves, each took a second or less. A
  million occupied states were no slower than a hundred, with the set edited between calls.
- Tables with variant states, huge distances or a million entries read back the same. Files that
  were cut short, repeated a state or had a bad distance were refused.
- README.md's three examples do as it says. An importer's `must not panic` proves, and catches an
  `estimate` that could be negative.

### For the owner to decide

None of these breaks a ticket or a rule, but each could hurt a user. The worst is first. On a grid,
moves cost 1 and are listed as x − 1, x + 1, y + 1, y − 1, and the guess is the distance with no
walls. Each plan has one step.

1. **Two characters that stand on each other's goals can wait for ever, with room to pass.** In
   README.md's corridor, change `allowance: 8` to 9. Ann and Bob get `:wait` on every call, and
   neither takes a step. The example only works because 8 is too few to see every free cell.
   README.md warns of blocking only in a single lane. Should a character approach an occupied
   goal, or should README.md warn of this?
2. **Letting a pass end between changes, as README.md advises, isn't enough to arrive.** On a 32 by
   32 grid, the walls are x = 24 for y from 8 to 24, and y = 8 and y = 24 for x from 8 to 24. Start
   at (0, 16), with README.md's tick loop: `revise` with 32, then `decide` with 8. Every 40 ticks,
   switch the goal between (30, 16) and (30, 17), and carry over. A pass ends between every two
   changes, but the agent hasn't arrived after 100,000 ticks. With a change every 50 it takes 632.
   Should the advice ask for time to spare after the pass?
3. **Characters with one goal and a table each can stay in a dead end for ever.** On a grid 5 wide
   and 4 high, the walls are (1, 1), (2, 2), (1, 3) and (3, 3), and the goal is (4, 3). Two take
   turns from (0, 2) and (1, 2), with allowance 1. Both are still there after 20,000 ticks, with or
   without `revise`. With one table, both arrive within 20. With a table each, 34 of 339 random
   crowds stuck. README.md says that they can share a table. Should it tell them to?
4. **A pit turns `:no_route` into `Overflow`.** In a row of cells 0 to 4, 3 is a wall and 4 is the
   goal. From 2, README.md's tick loop gets `:no_route`. If 0's guess is `Int.max_value()`, as
   README.md allows for a pit, it fails instead. So does one pit in a sealed 200 by 200 grid. Is a
   failure the answer that you want there?

Two limits that README.md already gives plainly were seen as well. A table from before a door
opened gives a wrong `:no_route` if it's loaded and not carried over, and an exit that costs a
million takes a million calls with allowance 1.

## 2027-01-08, at e7f6c54

**No bug found.** This review tried what the one above didn't, from callers that aren't committed.

- Repeated trips settled on the known answers to a hardest 8-puzzle (31 moves) and a coin-collecting
  puzzle, with lists and tuples for states, and five mixes of allowance, `max_steps` and `revise`.
  An unsolvable 8-puzzle got `:no_route`, with 181,440 states in the table.
- Development, plain, JavaScript and Wasm builds gave the same sums of estimates on grids of up to
  400 by 400. States that pack their coordinates 2^16 or 2^32 apart were no slower. `stet release`
  passes for the package, and for a program that imports it.
- On a maze, `decide` gives the same answers as before `revise` and `decide_around` were added, in
  about the same time. The timings were too noisy to show a change of a few percent.
- Tables read back the same from JSON with optional, Char, u64 and list states, and from `Bytes`
  inside a record. Pairs with a missing, extra, fractional or oversized number were refused.
- Crowds of up to 225 that shared a table all left a dead end, with four or eight directions and
  plans of up to 8 steps. On open ground, everyone arrived in 600 random crowds of 40 with a goal
  each. In both, a character left the map when it arrived.
- README.md's tick loop got `:no_route` in a sealed 1000 by 1000 grid, after 4.4 million ticks.

### For the owner to decide

Each of these is what the ticket asks for, but could hurt a user. The worst is first. The first two
use README.md's corridor as it's written, with allowance 8, and cells are given as (x, lane).

1. **Two characters can step back and forth for ever, with a whole lane free.** Send Ann from (0, 0)
   to (3, 0), and Bob from (2, 0) to (1, 0). Ann steps onto Bob's goal, so he backs onto hers, so
   she backs off, and so on for 100,000 ticks. Neither ever gets `:wait`, so a caller that watches
   for that sees nothing wrong. Of the 5,040 ways to pick four different cells, 44 stick. In an
   empty 6 by 6 room with allowance 16, about 1 in 800 do. Item 1 of the last review needed them to
   start on each other's goals and a different allowance, and this needs neither. Should a character
   approach an occupied goal, or should README.md tell callers to break such a cycle?
2. **With one goal, the first to arrive shuts the others out, and they walk away.** Send Ann from
   (0, 0) and Bob from (0, 1), both to (4, 0). Once Ann is there, Bob turns round, and after 100,000
   ticks he's pacing at x = 0. The example mentions characters with one goal, but leaves one that
   has arrived in `occupied`. Should it say to take that one out?
3. **Without `revise`, two characters that are sealed in together never get `:no_route`,** even in a
   room that's far smaller than the allowance. In a sealed 3 by 3 room, put them at (0, 0) and
   (1, 0), with one table and allowance 100. Both get `:wait` for 100,000 ticks. One alone gets
   `:no_route` at once, and with `revise` both do within 3 ticks. README.md warns only of a sealed
   region with more states than the allowance. Should it tell crowds to revise?

A `World` that holds its own table, as in `@learned.decide(self, …)`, is copied on every call. That
took 13 ms with a million entries, against 9 µs. `stet check` warns of it and says what to do.
