// Examples of single calls of `decide_around`.
import /listed { Listed }
import /movenow { Cost, DecisionAround, Distance, Learned, Limit, Move, Overflow, Plan }
import ../helpers/grids { Cell, Corridor }
import ../helpers/watched { Notebook, Watch, Watched }
import ../helpers/worlds { one_way, row, two_way }

// Every move costs 1 and goes both ways, and is listed in rising order of where it ends.
fn paths(pairs: [(Int, Int)], goals: [Int], guesses: [Distance] = []) -> Listed {
  var world = two_way(pairs.map(((from, to)) => (from, to, Cost(1))), goals, guesses)
  for _, edit moves in world.exits { moves.sort_by(move => move.to) }
  world
}

fn square() -> Listed {
  paths([(0, 1), (0, 2), (1, 3), (2, 3)], goals: [3], guesses: [2, 1, 1])
}

fn islands() -> Listed { paths([(0, 1), (1, 2), (3, 4)], goals: [4]) }

type Call { decision: DecisionAround<Int>, expanded: List<Int>, learned: Learned<Int> }

fn first_call(world: Listed, here: Int, occupied: [Int], allowance: Limit = 8) -> Call {
  var learned = Learned<Int>.new(), notebook = Notebook {}
  decision = with Watch = edit notebook {
    learned.decide_around(Watched { world }, here, Set.of(occupied), allowance, max_steps: 8)
  }

  Call { decision, expanded: notebook.states, learned }
}

fn go(stops: [Int], target: Int, expanded: Size) -> DecisionAround<Int> {
  :go(Plan { steps: stops.map(to => Move<Int> { to, cost: 1 }), target, expanded })
}

test "a plan goes round an occupied state, which isn't expanded" {
  alone = first_call(square(), 0, occupied: [])
  expect alone.decision == go([1, 3], target: 3, expanded: 2)
  expect alone.learned.raised.is_empty()

  blocked = first_call(square(), 0, occupied: [1])
  expect blocked.decision == go([2, 3], target: 3, expanded: 2)
  expect blocked.expanded == [0, 2] and blocked.learned.raised.is_empty()
}

test "a character's own state makes no difference, and nor does one that's out of its way" {
  expect first_call(square(), 0, [0, 1, 99]).decision == go([2, 3], target: 3, expanded: 2)
  expect first_call(square(), 0, [2]).decision == go([1, 3], target: 3, expanded: 2)
}

test "a plan round others has one step unless more are asked for" {
  var learned = Learned<Int>.new()
  expect learned.decide_around(square(), 0, Set.of([1]), 8) == go([2], target: 3, expanded: 2)
}

test "an occupied state at the frontier isn't a target" {
  world = paths([(0, 1), (0, 2), (2, 3)], goals: [3])
  alone = first_call(world, 0, occupied: [], allowance: 1)
  expect alone.decision == go([1], target: 1, expanded: 1)
  expect alone.learned.raised == Map.of_pairs([(0, :about(1))])

  blocked = first_call(world, 0, occupied: [1], allowance: 1)
  expect blocked.decision == go([2], target: 2, expanded: 1)
  expect blocked.learned == alone.learned
}

test "an occupied goal isn't entered, but a character that's on one has arrived" {
  world = paths([(0, 1), (1, 2)], goals: [0, 2])
  expect first_call(world, 1, occupied: []).decision == go([0], target: 0, expanded: 1)
  expect first_call(world, 1, occupied: [0]).decision == go([2], target: 2, expanded: 1)
  expect first_call(world, 1, occupied: [0, 2]).decision == :wait
  expect first_call(world, 0, occupied: [0, 1]).decision == :at_goal
}

test "a free goal that's in sight beats a nearer taken one, but one that's out of sight doesn't" {
  world = paths([(0, 1), (1, 2), (2, 3), (3, 4)], goals: [0, 4])
  expect first_call(world, 1, occupied: [0]).decision == go([2, 3, 4], target: 4, expanded: 3)
  expect first_call(world, 1, [0], allowance: 1).decision == go([2], target: 0, expanded: 1)
}

test "a taken goal isn't the target if another way looks better" {
  world = two_way([(0, 1, 5), (0, 2, 1), (2, 3, 1)], goals: [1])
  expect first_call(world, 0, [1], allowance: 1).decision == go([2], target: 2, expanded: 1)
}

test "a character doesn't make room by staying put, or by stepping into a trap" {
  call = first_call(one_way([(0, 0, 1), (0, 1, 1), (0, 2, 1)], goals: [1]), 0, occupied: [1])
  expect call.decision == :wait
  expect call.learned.raised == Map.of_pairs([(0, :about(1)), (2, :unreachable)])
}

test "a character waits, and still learns, if the only way onward is occupied" {
  call = first_call(islands(), 0, occupied: [2])
  expect call.decision == :wait and call.expanded == [0, 1]
  expect call.learned.raised == Map.of_pairs([(0, :about(2)), (1, :about(1))])
}

test "a sealed room is recognized, whoever stands outside it" {
  call = first_call(islands(), 0, occupied: [3])
  expect call.decision == :no_route
  expect call.learned.raised
    == Map.of_pairs([(0, :unreachable), (1, :unreachable), (2, :unreachable)])
}

test "a character doesn't wait for a state that's known to be unreachable" {
  world = one_way([(0, 1, 1)], goals: [2])
  var learned = Learned<Int>.new()
  expect learned.decide_around(world, 0, Set.of([1]), 8) == :wait
  expect learned.decide_around(world, 1, Set.of([1]), 8) == :no_route
  expect learned.decide_around(world, 0, Set.of([1]), 8) == :no_route
}

test "a detour isn't remembered once the way is clear" {
  world = paths([(0, 1), (1, 4), (0, 2), (2, 3), (3, 4)], goals: [4])
  var call = first_call(world, 0, occupied: [1])
  expect call.decision == go([2, 3, 4], target: 4, expanded: 3)
  expect call.learned.estimate(world, 0) == :about(1)
  expect call.learned.decide_around(world, 0, Set(), 8, 4) == go([1, 4], target: 4, expanded: 2)
}

test "a side road that someone is blocking isn't given up on" {
  world = one_way([(0, 1, 1), (1, 2, 1), (2, 3, 1), (0, 3, 9)], goals: [3])
  call = first_call(world, 0, occupied: [2])
  expect call.decision is :go(plan) and plan.steps == [Move { to: 3, cost: 9 }]
  expect call.learned.raised == Map.of_pairs([(0, :about(2)), (1, :about(1))])
}

test "a character that's held up beside a pit waits, and doesn't fail" {
  world = one_way([(0, 1, 1), (0, 2, 1)], goals: [1], guesses: [1, 0, Int.max_value()])
  expect first_call(world, 0, occupied: [1]).decision == :wait
}

test "if every way is too long, a call fails and teaches nothing, unless they're all occupied" {
  world = one_way([(0, 1, 1), (1, 2, Int.max_value()), (1, 3, Int.max_value())], goals: [2, 3])
  var learned = Learned<Int>.new()
  expect learned.decide_around(world, 0, Set.of([2]), 8) fails Overflow {}
  expect learned.raised.is_empty()
  expect learned.decide_around(world, 0, Set.of([2, 3]), 8) == :wait
}

test "a tie in making room goes to the first move listed, and not to the lower estimate" {
  onward: List<(Int, Int, Cost)> = [(0, 3, 1), (0, 2, 2)]
  guesses: List<Distance> = [0, 0, 1, 2]
  world = one_way(onward + [(0, 1, 1)], goals: [1], guesses)
  expect first_call(world, 0, [1], allowance: 1).decision == go([3], target: 1, expanded: 1)

  var learned = Learned<Int>.new()
  expect learned.decide(one_way(onward, goals: [1], guesses), 0, 1, 8) is :go(plan)
    and plan.steps == [Move { to: 2, cost: 2 }]
}

test "of two taken goals, a character walks up to the first that it has a free way to" {
  world = paths([(0, 1), (1, 2), (2, 3), (3, 4)], goals: [0, 4])
  expect first_call(world, 2, occupied: [0, 4]).decision == go([1], target: 0, expanded: 3)
  expect first_call(world, 2, occupied: [0, 1, 4]).decision == go([3], target: 4, expanded: 2)
}

test "with a pit as its only free way, a character walks up to a taken goal, or else waits" {
  world =
    one_way([(0, 1, 1), (1, 2, 1), (0, 3, 1)], goals: [2], guesses: [0, 0, 0, Int.max_value()])
  taken = first_call(world, 0, occupied: [2])
  expect taken.decision == go([1], target: 2, expanded: 2)
  expect taken.learned.raised == Map.of_pairs([(0, :about(2)), (1, :about(1))])

  blocked = first_call(world, 0, occupied: [1])
  expect blocked.decision == :wait
  expect blocked.learned.raised == Map.of_pairs([(0, :about(1))])
}

const east: Cell = (4, 0)

// In README.md's corridor, someone is standing on the goal at the east end, and on each of
// `others`.
fn toward_taken_goal(
  here: Cell,
  allowance: Limit,
  others: [Cell] = [],
  max_steps: Limit = 8,
) -> DecisionAround<Cell> {
  var learned = Learned<Cell>.new(), occupied = Set.of(others)
  occupied.add(east)
  learned.decide_around(Corridor { goal: east }, here, occupied, allowance, max_steps)
}

fn go_east(stops: [Cell], expanded: Size) -> DecisionAround<Cell> {
  :go(Plan { steps: stops.map(to => Move<Cell> { to, cost: 1 }), target: east, expanded })
}

test "a plan stops just short of a taken goal, or at `max_steps`" {
  expect toward_taken_goal((0, 0), 9) == go_east([(1, 0), (2, 0), (3, 0)], expanded: 9)
  expect toward_taken_goal((0, 0), 8) == go_east([(1, 0), (2, 0), (3, 0)], expanded: 8)
  expect toward_taken_goal((0, 0), 9, max_steps: 1) == go_east([(1, 0)], expanded: 9)
}

test "a plan goes round others on its way to a taken goal" {
  expect toward_taken_goal((0, 0), 9, others: [(2, 0)])
    == go_east([(1, 0), (1, 1), (2, 1), (3, 1), (4, 1)], expanded: 8)
}

test "a character beside a taken goal makes room with one step, or waits if there's none" {
  expect toward_taken_goal((3, 0), 8) == go_east([(2, 0)], expanded: 8)
  expect toward_taken_goal((3, 0), 8, others: [(2, 0)]) == go_east([(3, 1)], expanded: 8)
  expect toward_taken_goal((3, 0), 8, others: [(2, 0), (3, 1)]) == :wait
  expect toward_taken_goal((3, 0), 1) == go_east([(3, 1)], expanded: 1)
}
