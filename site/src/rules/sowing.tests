const drill = Drill { width: 3000, rows: 24 }

test "row 24 comes back beside the line that it has just sown" {
  sowing = Sowing { drill, has_half_pass: false, edge: :left }
  expect sowing.line_of(1, 1) == 0 and sowing.line_of(1, 24) == 23
  expect sowing.line_of(2, 24) == 24 and sowing.line_of(2, 1) == 47
  expect sowing.line_of(3, 1) == 48
}

test "a half pass sows with the half of the drill that's beside the edge" {
  sowing = Sowing { drill, has_half_pass: true, edge: :right }
  expect sowing.line_of(0, 24) == 0 and sowing.line_of(0, 13) == 11
  expect sowing.line_of(0, 12) is none
  expect sowing.sower_of(12) == (1, 1)
}

test "the middle row of an odd drill is idle on the half pass" {
  sowing = Sowing { drill: Drill { width: 3000, rows: 25 }, has_half_pass: true, edge: :left }
  expect sowing.line_of(0, 12) == 11 and sowing.line_of(0, 13) is none
  expect sowing.sower_of(12) == (1, 25)
}
