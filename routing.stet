// A least-cost search of your own network, on several threads that share a MultiQueue.

pub module

part routing/network

import ./core/link_index { LinkIndex }

// Why a network or a question was refused. A number is that of the first bad link or start.
pub type Refusal = negative_place_count | link_names_no_place(Int) | negative_link_cost(Int)

Refusal is Shown {
  fn text(self) -> Text {
    match self {
      :negative_place_count => "the number of places is negative"
      :link_names_no_place(number) => "link {number} names no place"
      :negative_link_cost(number) => "link {number} has a negative cost"
    }
  }
}
