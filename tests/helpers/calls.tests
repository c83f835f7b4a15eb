// Makes random single calls of `decide` and `decide_around`, and records all that they did.
import random
import /listed { Listed }
import /movenow { DecisionAround, Learned, Limit, World }
import ./samples { Guesses, sample, some_states }
import ./watched { Notebook, Watch, Watched, estimates }

// All that a call is given, with every state's true distance and its estimate before the call.
pub data Call {
  learned: Learned<Int>,
  world: Listed,
  here: Int,
  occupied: Set<Int>,
  allowance: Limit,
  max_steps: Limit,
  truth: List<Int?>,
  before: List<Int>,
}

// `inside` has the states that were expanded, in order, and `after` has every state's estimate.
pub data Outcome {
  decision: DecisionAround<Int>,
  learned: Learned<Int>,
  inside: List<Int>,
  after: List<Int>,
}

pub type Company = alone | among_others

// Calls `decide` if it's alone, and otherwise `decide_around`.
pub fn answer(
  edit learned: Learned<Int>,
  company: Company,
  world: any World of Int,
  here: Int,
  occupied: Set<Int>,
  allowance: Limit,
  max_steps: Limit,
) -> DecisionAround<Int> {
  if company is :among_others {
    return learned.decide_around(world, here, occupied, allowance, max_steps)
  }

  match learned.decide(world, here, allowance, max_steps) {
    :go(plan) => :go(plan)
    :at_goal => :at_goal
    :no_route => :no_route
  }
}

pub fn Company.draw(self, edit rng: random.Rng, size: Size) -> Set<Int> {
  if self is :alone { Set() } else { some_states(edit rng, size) }
}

pub fn Call.make(self, company: Company) -> Outcome {
  var learned = @learned, notebook = Notebook {}
  world = Watched { world: @world }
  decision = with Watch = edit notebook {
    answer(edit learned, company, world, @here, @occupied, @allowance, @max_steps)
  }

  after = estimates(learned, @world, @truth.size)
  Outcome { decision, learned, inside: notebook.states, after }
}

// Calls from random states in each of several worlds. Each has the table that the last one left.
pub fn calls(seed: u32, guesses: Guesses, company: Company) -> List<(Call, Outcome)> {
  var rng = random.new(seed), made = List<(Call, Outcome)>()
  for _ in 0..10 {
    drawn = sample(edit rng, guesses, is_safe: false)
    (world, truth) = (drawn.world, drawn.truth)
    var learned = Learned<Int>.new()
    for _ in 0..8 {
      (here, occupied) = (rng.below(truth.size), company.draw(edit rng, truth.size))
      (allowance, max_steps) = (1 + rng.below(9), 1 + rng.below(5))
      before = estimates(learned, world, truth.size)
      call = Call { learned, world, here, occupied, allowance, max_steps, truth, before }
      outcome = call.make(company)
      learned = outcome.learned
      made.push((call, outcome))
    }
  }

  made
}
