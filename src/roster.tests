test "someone on a full roster can still be updated" {
  var state = State.new()
  teacher_of_math = Substitute { rank: 1, subjects: Set.of(["math"]) }
  for i in 0..max_substitutes { enroll(edit state, "sub-{i}", teacher_of_math) }
  expect enroll(edit state, "one-more", teacher_of_math) fails :roster_full

  enroll(edit state, "sub-0", Substitute { rank: 1, subjects: Set.of(["art"]) })
  expect is_qualified(state, "sub-0", "art") and not is_qualified(state, "sub-0", "math")
}
