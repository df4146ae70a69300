test "an item keeps its path" {
  path = each("a", "a/b", "a/b/c")
  expect item_at(path).path() == path.bytes
}
