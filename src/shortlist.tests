test "the longest season is passed over if two others do without it" {
  seasons: List<List<Month>> = [
    [:february, :march, :april, :may],
    [:january, :february, :march],
    [:april, :may, :june],
    [:april, :may, :june],
  ]
  expect fewest(seasons) == [1, 2]
}

expect fewest([]).is_empty()

fn months_covered(seasons: [List<Month>], positions: [Int]) -> Int {
  Month.all.count(month => positions.any(position => seasons[position].has(month)))
}

test "it fills all that can be filled, and no smaller choice does" (drawn: [[Month?; 5]; 7]) {
  seasons = drawn.map(season => season.filter_map(month => month))
  everything = List.filled_by(seasons.size, position => Int(position))
  goal = months_covered(seasons, everything)
  chosen = fewest(seasons)
  expect months_covered(seasons, chosen) == goal
  for subset in 0..(1 << seasons.size) {
    other = everything.filter(position => (subset >> position) & 1 == 1)
    expect other.size >= chosen.size or months_covered(seasons, other) < goal
  }
}
