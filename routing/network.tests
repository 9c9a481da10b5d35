// Which networks are refused, and how the links of the others are listed.

import /test/helpers/searches { network_of }

test "a network is refused for its first bad link" {
  expect network_of(2, [(0, 1, 1), (1, 0, -1), (0, 2, 1)]) fails :negative_link_cost(1)
  expect network_of(2, [(0, 1, 1), (0, 2, 1), (1, 0, -1)]) fails :link_names_no_place(1)
}

test "both ends of a link have to be places" {
  nowhere = each(-1, 2, Int.min_value(), Int.max_value())
  expect network_of(2, [(nowhere, 0, 1)]) fails :link_names_no_place(0)
  expect network_of(2, [(0, nowhere, -1)]) fails :link_names_no_place(0)
}

test "a network may have no places, but no fewer" {
  expect network_of(0, []) succeeds
  expect network_of(0, [(0, 0, 0)]) fails :link_names_no_place(0)
  expect network_of(each(-1, Int.min_value()), [(0, 0, 0)]) fails :negative_place_count
}

test "loops and parallel links are listed at both of their ends" {
  graph = network_of(2, [(0, 1, 0), (1, 1, Int.max_value()), (0, 1, 0)]).graph
  expect graph.index(:outward).links_at(0) == [0, 2] and graph.index(:outward).links_at(1) == [1]
  expect graph.index(:inward).links_at(0) == [] and graph.index(:inward).links_at(1) == [0, 1, 2]
}
