import ../rules/model { forgery }

test "any saved map has a hollow for each passage and each chamber" {
  map = forgery(each(0..20))
  hollows = Hollows(map)
  drawn = hollows.passages.map(it => it.passage)
  expect drawn.size == map.passages.size
  expect every passage in drawn {
    drawn.count(it => it == passage) == map.passages.count(it => it == passage)
  }

  expect hollows.chambers.map(it => it.place).sorted_by(it => it.number()) == map.chambers()
}
