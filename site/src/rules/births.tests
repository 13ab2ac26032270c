test "a blank is no limit, and both ends are included" {
  expect Births.read("", " ") == Births {}
  expect Births.read(" 40 ", "") == Births { from: 40 }
  expect Births.read("0", "0") == Births { from: 0, up_to: 0 }
  births = Births.read("9", "20")
  expect [8, 9, 20, 21].map(born => births.has(born)) == [false, true, true, false]
}

test "a limit has to be a whole number from 0 up" {
  text = each("-1", "1.5", "1,5", "1e2", "ten", "1 0", "-")
  expect Births.read(text, "") fails Problem.bad_from
  expect Births.read("", text) fails Problem.bad_up_to
}

test "the limits may be of any size, but not reversed" {
  huge = "9".repeat(30)
  expect Births.read("1", huge).has(999_999) and not Births.read(huge, "").has(999_999)
  expect Births.read("40", "39") fails Problem.reversed
  expect Births.read("{huge}9", huge) fails Problem.reversed
}
