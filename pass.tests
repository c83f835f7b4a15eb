// Each of `size` states has `ways` moves to state 0, listed so that each one that's followed back
// is better than the last. That's the most work that solving can be.
fn hub(size: Size, ways: Size) -> Pass {
  var pass = Pass.new()
  pass.reset(size)
  for _ in 0..size { pass.prepare() }

  exits = List.filled_by(ways, way => Exit { cost: way + 1, end: :covered(0) })
  pass.skip(:about(0))
  for _ in 1..size {
    pass.visit(0, exits + [Exit { cost: 99, end: :uncovered(:about(0)) }])
  }

  pass
}

test "a state that all the others lead to is solved a share at a time, and within the limit" {
  (size, ways) = (each(2, 500), each(1, 2, 9))
  var pass = hub(size, ways), turns = 0
  while pass.stage() is :solving {
    waiting = pass.waiting.size
    pass.solve()
    expect (pass.waiting.size - waiting).abs() <= 1 + 2 * ways
    turns += 1
  }

  expect turns <= size
  for state in 0..size { expect pass.next_result() == :about(min(state, 1)) }
  expect pass.stage() is :over
}
