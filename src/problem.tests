test "a message doesn't mix up its two numbers" {
  expect "{Problem.wrong_size(3, 2)}" == "expected a vector of 3 coordinates, not 2"
  expect "{Problem.index_out_of_range(7, 4)}" == "there's no coordinate 7 in a vector of 4"
  expect "{Problem.saves_nothing(9, 5)}"
    == "9 outputs would save nothing on vectors of 5 coordinates"
  expect "{Problem.too_many_outputs(9, 5)}" == "9 outputs are more than the limit of 5"
}

expect "{Problem.too_alike(3, 7)}"
  == "too many pairs of examples differ yet count as equal, such as examples 3 and 7; a huge shared coordinate can cause this"
