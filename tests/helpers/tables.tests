// Sets up and follows tables for the examples. A table is written as it's saved.
import json
import /listed { Listed }
import /movenow { Decision, Learned, Limit, Revision }
import ./watched { Notebook, Watch, Watched }
import ./worlds { row }

pub fn load(text: Str) -> Learned<Int> { json.decode<Learned<Int>>(text) }

// Revises until a pass ends, and returns the states that it expanded, sorted.
pub fn finish_pass(edit learned: Learned<Int>, world: Listed, allowance: Limit) -> List<Int> {
  var notebook = Notebook {}
  with Watch = edit notebook {
    while not learned.revise(Watched { world }, allowance).has_ended {}
  }

  notebook.states.sorted()
}

// The same, for a pass that one call with an allowance of 100 should end.
pub fn pass_in_one_call(edit learned: Learned<Int>, world: Listed) -> List<Int> {
  var notebook = Notebook {}
  revision = with Watch = edit notebook { learned.revise(Watched { world }, 100) }
  expect revision == Revision { expanded: notebook.states.size, has_ended: true }
  notebook.states.sorted()
}

// This pass would end on its 11th slice.
pub fn in_mid_pass(slices: Int) -> Learned<Int> {
  var learned = load(`[[0,1],[1,1],[2,1]]`)
  for _ in 0..slices { expect not learned.revise(row(4), 1).has_ended }
  learned
}

// Where a plan's steps go.
pub fn stops(decision: Decision<Int>) -> List<Int> {
  :go(plan) = decision else panic("there should be a plan")
  plan.steps.map(step => step.to)
}
