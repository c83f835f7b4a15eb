// Numbers the states that a table holds, raised or set aside, so that a pass can cover them.
//
// Usually those are just the raised states, whose Map already numbers them. So each method takes
// that Map, and a roster only has a list of its own from a carry-over until a pass ends.

import ./movenow { Estimate }

pub type Roster<State: Key + Copy + Owned> {
  // Only the keys count, but a Set would take longer to build than a Map does to copy.
  carried: Map<State, Estimate>? = none,

  // What `carried` was. It's never read, but freeing it would be too much for one slice of a pass.
  spent: Map<State, Estimate> = Map(),
}

pub fn Roster.new() -> Roster<State> { Roster {} }

pub fn Roster.size(self, raised: Map<State, Estimate>) -> Size { @states(raised).size }

pub fn Roster.state_at(self, raised: Map<State, Estimate>, number: Size) -> read State {
  require number < @size(raised)

  @states(raised).key_at(number)
}

pub fn Roster.number_of(self, raised: Map<State, Estimate>, state: State) -> Size? {
  @states(raised).position(state)
}

// Lists a state that has just been raised. The others keep their numbers. This is inline so that
// its caller is proved to keep the table's `where`, which would otherwise be tested on every call.
pub inline fn Roster.add(edit self, state: State) {
  if edit @carried is some(states) { states.set(state, :unreachable) }
}

// The roster of a table with nothing raised, in which all of this one's states are set aside.
pub fn Roster.carry_over(self, raised: Map<State, Estimate>) -> Roster<State> {
  Roster { carried: copy @states(raised) }
}

// Leaves just the raised states, which may get new numbers.
pub fn Roster.drop_set_aside(edit self) {
  if @carried.take() is some(states) { @spent = states }
}

fn Roster.states(self, raised: Map<State, Estimate>) -> read Map<State, Estimate> {
  if @carried is some(states) { states } else { raised }
}

pub spec fn Roster.holds(self, raised: Map<State, Estimate>, state: State) -> Bool {
  raised.has(state) or (@carried is some(states) and states.has(state))
}

pub spec fn Roster.numbers_all(self, raised: Map<State, Estimate>) -> Bool {
  states = @carried else return true
  every state, _ in raised { states.has(state) }
}
