// Places, and the one-way links between them.

part of routing

// `value` is for a search's test to judge, such as the link's slope and curb.
pub data Link<V: Copy + Owned> { from: Int, to: Int, cost: Int, value: V }

// Outward finds routes from a start to each place, and inward from each place to a start.
pub type Direction = outward | inward

// A search spreads from a link's near end to its far one. Inward, that's against the way of travel.
fn Link.near_end(self, direction: Direction) -> Int {
  match direction {
    :outward => @from
    :inward => @to
  }
}

fn Link.far_end(self, direction: Direction) -> Int {
  match direction {
    :outward => @to
    :inward => @from
  }
}

spec fn Link.is_between(self, place_count: Int) -> Bool {
  0 <= @from < place_count and 0 <= @to < place_count
}

spec fn Link.is_valid(self, place_count: Int) -> Bool { @is_between(place_count) and @cost >= 0 }

// A network never changes, so its copies, searches and answers all share its memory.
pub type Network<V: Copy + Owned> { graph: Frozen<Graph<V>> }

type Graph<V: Copy + Owned> {
  place_count: Size,
  links: List<Link<V>>,
  outgoing: Frozen<LinkIndex>,
  incoming: Frozen<LinkIndex>,
}
  claim every link in @links { link.is_valid(@place_count) }
  claim every place: Int {
    every number: Int {
      @outgoing.lists(place, number) == (@links.get(number) is some(link) and link.from == place)
        and @incoming.lists(place, number)
          == (@links.get(number) is some(link) and link.to == place)
    }
  }

// The places are numbered from 0, and so are the links, in the order given.
pub fn Network.new(place_count: Int, take links: List<Link<V>>) -> Network<V> fails Refusal {
  claim succeeds == (place_count >= 0 and every link in links { link.is_valid(place_count) })
  claim if succeeds {
    result.graph.place_count == place_count and identical(result.graph.links, links)
  }

  claim (fails :negative_place_count) == (place_count < 0)
  claim every number, link in links {
    if place_count >= 0 and every earlier in 0..number { links[earlier].is_valid(place_count) } {
      (fails :link_names_no_place(named) and named == number) == not link.is_between(place_count)
        and (fails :negative_link_cost(named) and named == number)
          == (link.is_between(place_count) and link.cost < 0)
    }
  }

  if place_count < 0 { fail :negative_place_count }
  for number, link in links {
    if not (0 <= link.from < place_count and 0 <= link.to < place_count) {
      fail :link_names_no_place(number)
    }

    if link.cost < 0 { fail :negative_link_cost(number) }
  }

  outgoing = Frozen.of(LinkIndex.new(place_count, links.map(link => link.from)))
  incoming = Frozen.of(LinkIndex.new(place_count, links.map(link => link.to)))
  Network { graph: Frozen.of(Graph { place_count, links, outgoing, incoming }) }
}

// The links, by their near ends.
fn Graph.index(self, direction: Direction) -> read Frozen<LinkIndex> {
  match direction {
    :outward => @outgoing
    :inward => @incoming
  }
}
