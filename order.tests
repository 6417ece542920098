test "the roads in a field of eight" {
  expect roads_of(Draw.new(8).fixtures) == [6, 6, 6, 6, 5, 5, 5, 5, 4, 4, 3, 3, 2, 1, 0]
}

test "a bye shortens the road of the match that leads to it" {
  // Match 2's loser skips a round that match 3's has to play.
  expect roads_of(Draw.new(5).fixtures) == [5, 4, 5, 4, 3, 3, 2, 1, 0]
}
