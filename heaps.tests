import /test/helpers/workers { through }

fn empty_heaps(count: Size) -> List<LockedHeap<Int>> {
  List.filled_by(count, _ => LockedHeap<Int> {
    items: QuickHeap.new(),
    may_lend: true,
    is_used_at_home: true,
  })
}

fn insert(heap: Int, priorities: [Int]) -> Bool {
  var hand = Hand<Int> { outgoing: priorities.map(priority => Item { priority, value: 0 }) }
  Heaps<Int>.insert(heap, edit hand).was_found_empty
}

fn remove(heap: Int, limit: Positive, rival: Int = Int.max_value()) -> List<Int> {
  var hand = Hand<Int> {}, items = List<Item<Int>>()
  _ = hand.take_from(heap, limit, rival)
  hand.incoming.drain(edit items)
  items.map(item => item.priority)
}

test "a removal takes the most urgent items, and at most half of them" {
  with Heaps = empty_heaps(2) {
    _ = insert(0, [5, 3, 9, 1, 7, 8, 2])
    expect Heaps<Int>.top(0) == 1 and Heaps<Int>.top(1) is none
    expect remove(0, 2) == [1, 2]
    expect remove(0, 99) == [3, 5, 7]
    expect Heaps<Int>.top(0) == 8
    expect remove(0, 99) == [8] and remove(0, 99) == [9]
    expect Heaps<Int>.top(0) is none
  }
}

test "only the first insertion after a fruitless removal asks for a wake" {
  with Heaps = empty_heaps(1) {
    expect not insert(0, [1])
    expect remove(0, 1) == [1]
    expect not insert(0, [2])
    expect remove(0, 1) == [2] and remove(0, 1) == []
    expect insert(0, [3])
    expect not insert(0, [4])
  }
}

test "a heap that's noted as empty asks for a wake too" {
  with Heaps = empty_heaps(1) {
    expect Heaps<Int>.note_if_empty(0) and insert(0, [1])
    expect not Heaps<Int>.note_if_empty(0) and not insert(0, [2])
  }
}

test "a heap gives nothing if its rival's top is better" {
  with Heaps = empty_heaps(1) {
    _ = insert(0, [5, 6])
    expect remove(0, 1, rival: 4) == [] and remove(0, 1, rival: 5) == [5]
    expect not insert(0, [1])
  }
}

test "a large batch follows the same rules, through a loan" {
  with Heaps = empty_heaps(1) {
    _ = insert(0, through(0, 199).reversed())
    expect remove(0, 64) == through(0, 63) and remove(0, 999) == through(64, 131)
    expect Heaps<Int>.top(0) == 132
  }
}

test "what's inserted during a loan is kept, and a worker that found nothing is woken" {
  late = through(-each(0, 3, 300), -1)
  with Heaps = empty_heaps(1) {
    var hand = Hand<Int> {}
    _ = insert(0, through(0, 99))
    Heaps<Int>.remove(0, 64, Int.max_value(), edit hand)
    expect hand.borrowed.size == 100

    _ = insert(0, late)
    if late.is_empty() { expect remove(0, 1) == [] }
    expect Heaps<Int>.restore(0, edit hand) == late.is_empty()
    expect hand.borrowed.size == 0

    var removed = List<Int>()
    while Heaps<Int>.top(0) is not none { removed.append(remove(0, 64)) }
    expect removed == late + through(0, 99)
  }
}
