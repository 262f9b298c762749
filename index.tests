import ./times { no_write }

fn with_three_writes() -> Index<Text> {
  var index = Index<Text>.new()
  for time in [4, 9, 6] { index.add("x", time, time * 10) }
  index
}

fn placeholders_at(index: Index<Text>, key: Text) -> List<Number> {
  index.newest_after(key, no_write).map(it => it.placeholder)
}

test "a key's writes are ordered by time" {
  index = with_three_writes()
  expect placeholders_at(index, "x") == [90, 60, 40]
  expect index.oldest_before("x", 5) == 40
  expect index.oldest_before("x", 4) is none
  expect placeholders_at(index, "y").is_empty() and index.oldest_before("y", 5) is none
}

test "a key is forgotten along with its last write" {
  var index = with_three_writes()
  index.remove("x", 6)
  expect placeholders_at(index, "x") == [90, 40]
  index.remove("x", 4)
  index.remove("x", 9)
  expect index.by_key.entries.is_empty()
}

test "a key's later writes can be listed without the earlier ones" {
  index = with_three_writes()
  expect index.newest_after("x", 4)
    == [IndexedWrite { time: 9, placeholder: 90 }, IndexedWrite { time: 6, placeholder: 60 }]
  expect index.newest_after("x", no_write).map(it => it.time) == [9, 6, 4]
  expect index.newest_after("x", 9).is_empty() and index.newest_after("y", no_write).is_empty()
}
