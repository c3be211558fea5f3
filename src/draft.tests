test "an assumption keeps its position until its reverse is ruled out too" {
  positive = Inequality { coefficients: [Integer(1)], lowest: Integer(1) }
  var draft = Draft(1)
  expect draft.assume(positive) == :assumed(0) and draft.assume(positive) == :assumed(1)

  draft.contradict([])
  expect draft.assume(positive) == :assumed(2)

  // These rule out both sides of the third, and with them the reverse of the second.
  for _ in 0..2 { draft.contradict([]) }
  expect draft.assume(positive) == :assumed(1)
}
