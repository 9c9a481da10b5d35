fn insert(heap: Int, priorities: [Int]) -> Bool {
  var items = priorities.map(priority => Item { priority, value: 0 })
  Heaps<Int>.insert(heap, edit items)
}

fn remove(heap: Int, limit: Size) -> List<Int> {
  var items = List<Item<Int>>()
  Heaps<Int>.remove(heap, limit, edit items)
  items.map(item => item.priority)
}

test "a removal takes the most urgent items, and at most half of them" {
  with Heaps = List.filled_by(2, _ => LockedHeap<Int>.of([])) {
    _ = insert(0, [5, 3, 9, 1, 7, 8, 2])
    expect Heaps<Int>.top(0) == 1 and Heaps<Int>.top(1) is none
    expect remove(0, 2) == [1, 2]
    expect remove(0, 99) == [3, 5, 7]
    expect Heaps<Int>.top(0) == 8
    expect remove(0, 99) == [8] and remove(0, 99) == [9]
    expect Heaps<Int>.top(0) is none
  }
}

test "only the first insertion after a fruitless removal asks for a wake" {
  with Heaps = List.filled_by(1, _ => LockedHeap<Int>.of([])) {
    expect not insert(0, [1])
    expect remove(0, 1) == [1]
    expect not insert(0, [2])
    expect remove(0, 1) == [2] and remove(0, 1) == []
    expect insert(0, [3])
    expect not insert(0, [4])
  }
}
