type Step = push(List<Int>) | push_run(count: u8, spread: u8) | pop(u8)

// Checks a QuickHeap against a plain list. Each item's value is a different number.
type Checked { heap: QuickHeap<Int> = QuickHeap.new(), model: List<Item<Int>> = [], next: Int = 0 }

fn Checked.push(edit self, priorities: [Int]) {
  var items =
    List.filled_by(priorities.size, i => Item { priority: priorities[i], value: @next + i })
  @next += items.size
  @model.extend(items)
  @heap.push_all(edit items)
  expect items.is_empty()
}

fn Checked.pop(edit self, count: Size) {
  var items = List<Item<Int>>()
  @heap.pop_into(count, edit items)
  expect items.map(item => item.priority) == @model.map(item => item.priority).sorted()[..count]
  for item in items {
    @model.remove(@model.find(item) else panic("this item isn't in the heap"))
  }
}

test "a heap agrees with a plain list" (steps: List<Step>, seed: u8) {
  var checked = Checked {}, rng = random.new(seed)
  for step in steps {
    match step {
      :push(priorities) => checked.push(priorities)
      :push_run(count, spread) => checked.push(List.filled_by(count, _ => rng.between(0, spread)))
      :pop(count) => checked.pop(min(Int(count), checked.model.size))
    }

    expect checked.heap.size == checked.model.size
    expect checked.heap.top() == checked.model.map(item => item.priority).min()
  }

  checked.pop(checked.model.size)
  expect checked.heap.top() is none
}

type Pattern = rising | falling | level | peak | extremes

fn Pattern.priority(self, at: Int, count: Int) -> Int {
  match self {
    :rising => at
    :falling => -at
    :level => 7
    :peak => min(at, count - at)
    :extremes => if at % 2 == 0 { Int.min_value() } else { Int.max_value() }
  }
}

test "long patterns come out sorted, whether they're pushed singly or at once" {
  pattern = each(Pattern.all)
  count = 20_000
  items = List.filled_by(count, at => Item { priority: pattern.priority(at, count), value: at })
  var heap = QuickHeap<Int>.new(), out = List<Item<Int>>()
  for chunk in items.chunks(each(1, count)) {
    var batch = copy chunk
    heap.push_all(edit batch)
  }

  heap.pop_into(count, edit out)
  expect out.map(item => item.priority).is_sorted()
  expect out.sorted_by(item => item.value) == items
}
