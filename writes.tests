test "a certain value keeps the time that it was written at, however late it's confirmed" {
  var writes = Writes<Text, Int>.new()
  writes.add_certain("x", 10)
  writes.add_pending(0, Set<Text>.of(["y", "z"]), 11)
  writes.add_certain("w", 12)
  writes.add_certain("x", 13)
  writes.withdraw(0, "z")
  writes.confirm(0, "y")
  expect ["w", "x", "y", "z"].map(key => writes.certain.time(key)) == [2, 3, 1, no_write]
}
