// Checks passes against a slow model, as an agent mixes its calls and its world changes.
import json
import random
import /movenow { Learned, Limit }
import ../helpers/model { endless }
import ../helpers/samples { Guesses, Sample, sample, some_states }
import ../helpers/watched { Notebook, Watch, Watched, estimates }

// No sample has more states. A smaller one has no moves from the others, which a table may hold.
const size = 15

// A table, beside the states that it should have set aside.
type Agent { drawn: Sample, learned: Learned<Int>, aside: Set<Int> = Set(), pass: Begun? = none }

// A pass that's under way, and what has happened since it began.
type Begun {
  covered: Set<Int>,
  before: List<Int>,
  entries: Set<Int>,
  allowance: Limit,
  calls: Int = 0,
  expanded: List<Int> = [],
  has_decided: Bool = false,
  is_harder: Bool = false,
}

fn Agent.estimates(self) -> List<Int> { estimates(@learned, @drawn.world, size) }
fn Agent.entries(self) -> Set<Int> { Set.of(@learned.raised.keys()) }

fn Agent.decide(edit self, here: Int, allowance: Limit) {
  decision = @learned.decide(@drawn.world, here, allowance)
  expect decision is not :no_route or @drawn.truth[here] is none
  if edit @pass is some(pass) { pass.has_decided = true }
}

fn Agent.decide_around(edit self, here: Int, occupied: Set<Int>, allowance: Limit) {
  decision = @learned.decide_around(@drawn.world, here, occupied, allowance)
  expect decision is not :no_route or @drawn.truth[here] is none
  if edit @pass is some(pass) { pass.has_decided = true }
}

// `allowance` is for a new pass, which keeps it so that its calls can be counted.
fn Agent.revise(edit self, allowance: Limit) {
  before = @estimates()
  var pass = @pass.take()
    else Begun { covered: @entries().union(@aside), before, entries: @entries(), allowance }

  var notebook = Notebook {}
  revision = with Watch = edit notebook {
    @learned.revise(Watched { world: @drawn.world }, pass.allowance)
  }

  pass.calls += 1
  expect pass.calls <= 4 * pass.covered.size.ceil_div(pass.allowance) + 1
  expect revision.expanded == notebook.states.size and revision.expanded <= pass.allowance
  for state in notebook.states {
    expect pass.covered.has(state) and not pass.expanded.has(state)
    expect not @drawn.world.is_goal(state) and before[state] != endless
    pass.expanded.push(state)
  }

  for state, estimate in @estimates() {
    expect pass.covered.has(state) or estimate == before[state]
  }

  if revision.has_ended {
    @check_end(pass)
    @aside.clear()
  } else {
    @pass = pass
  }
}

fn Agent.check_end(self, pass: Begun) {
  if pass.is_harder { return }
  wanted = model.revised(@drawn.world, pass.before, pass.covered)
  for state, estimate in @estimates() { expect estimate >= wanted[state] }
  if pass.has_decided { return }

  expect @estimates() == wanted
  expect pass.expanded.sorted() == model.revisited(@drawn.world, pass.before, pass.covered)
  risen = pass.covered.filter(state => wanted[state] > pass.before[state])
  expect @entries() == risen.union(pass.entries)
}

fn Agent.meet_harder_moves(edit self, edit rng: random.Rng) {
  @drawn = @drawn.made_harder(edit rng)
  if edit @pass is some(pass) { pass.is_harder = true }
}

fn Agent.carry_over(self, drawn: Sample) -> Agent {
  learned = @learned.carry_over()
  expect learned.raised.is_empty()
  Agent { drawn, learned, aside: @entries().union(@aside) }
}

fn Agent.reloaded(self) -> Agent {
  learned = json.decode<Learned<Int>>(json.encode(@learned))
  expect learned == @learned
  Agent { drawn: @drawn, learned }
}

test "through any mix of calls and changes, a pass does what the model says" (seed: u32) {
  guesses = each(Guesses.all)
  var rng = random.new(seed)
  var agent = Agent { drawn: sample(edit rng, guesses, is_safe: false), learned: Learned.new() }
  for _ in 0..200 {
    var before = agent.estimates()
    match rng.below(44) {
      0..=2 => {
        agent = agent.carry_over(sample(edit rng, guesses, is_safe: false))
        before = agent.estimates()
      }
      3 => agent = agent.reloaded()
      4..=5 => agent.meet_harder_moves(edit rng)
      6..=12 => agent.decide(rng.below(agent.drawn.truth.size), 1 + rng.below(4))
      13..=16 => {
        (here, occupied) = (rng.below(agent.drawn.truth.size), some_states(edit rng, size))
        agent.decide_around(here, occupied, 1 + rng.below(4))
      }
      else => agent.revise(1 + rng.below(12))
    }

    after = agent.estimates()
    for state, estimate in after { expect estimate >= before[state] }
    for state, truth in agent.drawn.truth {
      shortest = truth else continue
      expect after[state] < endless and (guesses is :wild or after[state] <= shortest)
    }
  }
}

test "a pass over any saved table does what the model says" (seed: u32) {
  var rng = random.new(seed)
  for _ in 0..10 {
    var pairs = List<(Int, Int?)>()
    for state in 0..size {
      if rng.below(4) == 0 { continue }
      pairs.push((state, if rng.below(8) == 0 { none } else { rng.below(20) }))
    }

    rng.shuffle(edit pairs)
    learned = json.decode<Learned<Int>>(json.encode(pairs))
    var agent = Agent { drawn: sample(edit rng, :wild, is_safe: false), learned }
    agent.revise(1 + rng.below(5))
    while agent.pass is not none { agent.revise(1) }
  }
}
