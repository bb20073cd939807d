import ./samples { make_tip, sample_puzzle }

test "a tip agrees with the solution only if its conclusion and all its premises do" {
  puzzle = sample_puzzle()
  expect make_tip("r1c1=5 r1c3<>1", each("r1c3=4", "r1c3<>2")).agrees_with(puzzle)
  expect not make_tip("r1c1=5", each("r1c3=2", "r1c3<>4")).agrees_with(puzzle)
  expect not make_tip(each("r1c1=5 r1c4=2", "r1c1=5 r1c4<>6"), "r1c3=4").agrees_with(puzzle)
}
