test "a favorite that's listed twice has its first place" {
  favorites = Favorites.of([7, 3, 7])
  expect favorites.rank(Step.insert(7)) < favorites.rank(Step.insert(3))
}

test "only inserting a favorite is favored, and everything else ranks the same" {
  favorites = Favorites.of([7, 7, 7, 3])
  other = each(Step.insert(0), Step.delete(7), Step.advance(7))
  expect favorites.rank(Step.insert(3)) < favorites.rank(other)
  expect favorites.rank(other) == favorites.rank(none)
}
