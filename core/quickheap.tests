import random

type Step =
  | push(List<Int>)
  | push_run(count: u8, spread: u8)
  | pop(u8)
  | absorb(count: u8, popped: u8)

// Checks a QuickHeap against a plain list. Each item's value is a different number.
type Checked {
  heap: QuickHeap<Int> = QuickHeap.new(),
  spares: Spares<Int> = Spares.new(),
  model: List<Item<Int>> = [],
  next: Int = 0,
}

fn Checked.push(edit self, priorities: [Int]) {
  var items =
    List.filled_by(priorities.size, i => Item { priority: priorities[i], value: @next + i })
  @next += items.size
  @model.extend(items)
  @heap.push_all(edit items, edit @spares)
  expect items.is_empty()
}

fn Checked.pop(edit self, count: Size) {
  items = pop(edit @heap, count)
  expect items.map(item => item.priority) == @model.map(item => item.priority).sorted()[..count]
  for item in items {
    @model.remove(@model.find(item) else panic("this item isn't in the heap"))
  }
}

fn pop<T: Owned>(edit heap: QuickHeap<T>, count: Size) -> List<Item<T>> {
  var taken = Batch<T>.new(), spares = Spares<T>.new(), items = List<Item<T>>()
  heap.pop_into(count, edit taken, edit spares)
  taken.drain(edit items)
  items
}

test "a heap agrees with a plain list" (steps: List<Step>, seed: u8) {
  var checked = Checked {}, rng = random.new(seed)
  for step in steps {
    match step {
      :push(priorities) => checked.push(priorities)
      :push_run(count, spread) => checked.push(List.filled_by(count, _ => rng.between(0, spread)))
      :pop(count) => checked.pop(min(Int(count), checked.model.size))
      :absorb(count, popped) => {
        var other = Checked { next: checked.next }
        other.push(List.filled_by(count, _ => rng.below(256)))
        other.pop(min(popped, count) / 2)
        checked.next = other.next
        checked.model.extend(other.model)
        checked.heap.absorb(other.heap)
      }
    }

    expect checked.heap.size == checked.model.size
    expect checked.heap.top() == checked.model.map(item => item.priority).min()
  }

  checked.pop(checked.model.size)
  expect checked.heap.top() is none
}

type Pattern = rising | falling | level | peak | extremes | doubling | clustered

fn Pattern.priority(self, at: Int, count: Int) -> Int {
  match self {
    :rising => at
    :falling => -at
    :level => 7
    :peak => min(at, count - at)
    :extremes => if at % 2 == 0 { Int.min_value() } else { Int.max_value() }
    :doubling => 1 << (at % 63)
    :clustered => ((at % 500) << 50) - at
  }
}

test "long patterns come out sorted, whether they're pushed singly or at once" {
  pattern = each(Pattern.all)
  count = 20_000
  items = List.filled_by(count, at => Item { priority: pattern.priority(at, count), value: at })
  var heap = QuickHeap<Int>.new(), spares = Spares<Int>.new()
  for chunk in items.chunks(each(1, count)) {
    var pushed = copy chunk
    heap.push_all(edit pushed, edit spares)
  }

  out = pop(edit heap, count)
  expect out.map(item => item.priority).is_sorted()
  expect out.sorted_by(item => item.value) == items
}

// Falling priorities make more bands than are scanned, and the others land all over a large heap.
test "a large heap agrees with a binary heap, as each batch leads to another" {
  (least_delay, most_delay) = each((0, 3), (1, 1_000_000), (-1000, 100), (0, 1 << 50))
  var heap = QuickHeap<Int>.new(), spares = Spares<Int>.new(), model = Heap<Int>()
  var rng = random.new(1), now = 0
  for round in 0..400 {
    var pushed = List.filled_by(rng.below(if round == 0 { 8000 } else { 160 }), value => {
      Item { priority: now + rng.between(least_delay, most_delay), value }
    })

    for item in pushed { model.push(item.priority, (a, b) => a < b) }
    heap.push_all(edit pushed, edit spares)
    expect heap.top() == model.peek()
    for item in pop(edit heap, min(rng.below(80), heap.size)) {
      expect model.pop((a, b) => a < b) == item.priority
      now = item.priority
    }
  }
}
