test "a name is only matched by its own spelling" {
  name = Name("ab").inner("b").inner("0")
  expect "{name}" == "ab.b.0" and name.is_spelled("ab.b.0")
  expect not name.is_spelled(each("", "0", "b.0", "b.b.0", "aab.b.0", "abb.0", "ab.b", "ab.b.0."))
}
