type Place = Int where 0 <= it < 5

test "each place lists just its own links" (places: List<Place>) {
  ends = places.map(place => Int(place))
  index = LinkIndex.new(5, ends)
  numbers = List.filled_by(ends.size, number => number)
  for place in 0..5 {
    expect index.links_at(place) == numbers.filter(number => ends[number] == place)
  }
}
