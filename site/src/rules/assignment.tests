const ada_with_stone = Reading { file: 0, reviewer: :stone }

test "the deal gives each reviewer every fourth file" {
  assignment = Assignment.dealt()
  expect assignment.pile(:stone) == [0, 4, 8, 12, 16, 20]
  expect assignment.pile(:vale) == [3, 7, 11, 15, 19, 23]
  expect assignment.reading_count() == 24
}

test "a file can be shared, moved on and withdrawn" {
  var assignment = Assignment.dealt()
  assignment.apply(ada_with_stone, :share(:marsh))
  expect assignment.readers(0) == [:stone, :marsh] and assignment.reading_count() == 25
  assignment.apply(ada_with_stone, :move(:vale))
  expect assignment.readers(0) == [:marsh, :vale]
  assignment.apply(Reading { file: 0, reviewer: :marsh }, :withdraw)
  expect assignment.readers(0) == [:vale]
}

test "each refusal gives its reason" {
  var assignment = Assignment.dealt()
  expect assignment.apply(ada_with_stone, :withdraw) fails Refusal.only_reader
  expect assignment.apply(Reading { file: 0, reviewer: :vale }, :withdraw) fails Refusal.not_in_pile
  assignment.apply(ada_with_stone, :share(:marsh))
  expect assignment.apply(ada_with_stone, :share(:marsh)) fails Refusal.already_reads(:marsh)
  expect assignment.apply(ada_with_stone, :move(:marsh)) fails Refusal.already_reads(:marsh)
}
