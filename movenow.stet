// Picks an agent's next moves after a fixed amount of lookahead, and raises its remembered distance
// estimates so that it works its way out of dead ends.

pub module

// Costs are whole numbers so that sums are exact. Rounding could lift an estimate past the truth.
pub type Cost = Int where it > 0
pub type Distance = Int where it >= 0
pub type Limit = Int where it > 0

pub data Move<State> { to: State, cost: Cost }

// What the user supplies: a map and a goal on it.
pub trait World {
  type State: Key + Copy + Owned

  // The moves that can be made from a state. They may be one-way.
  moves(self, state: Self.State) -> List<Move<Self.State>>

  is_goal(self, state: Self.State) -> Bool

  // A rough guess at the total cost from a state to the nearest goal.
  estimate(self, state: Self.State) -> Distance
}

// How far a state seems to be from a goal, or that it's known to have no route to one.
pub type Estimate = about(Distance) | unreachable

// A sum of costs and an estimate didn't fit in an Int.
pub data Overflow {}

Overflow is Shown {
  fn text(self) -> Text {
    "a route's costs and estimate add up to more than an Int can hold"
  }
}

// The estimates that have been raised so far. A table belongs to one world and its goal.
pub type Learned<State: Key + Copy + Owned> { pub readonly raised: Map<State, Estimate> }

pub fn Learned.new() -> Learned<State> { Learned { raised: Map() } }

// A state's current estimate: 0 at a goal, or else what was learned, or else the world's guess.
pub fn Learned.estimate(self, world: any World of State, state: State) -> Estimate {
  if world.is_goal(state) { return :about(0) }
  @raised.get(state) else :about(world.estimate(state))
}
