// A set of numbers that are taken out smallest first.

// A number may be in the heap several times, which is cheaper than looking for it.
pub type Worklist { heap: Heap<Int> }
  claim is_heap(@heap.items(), is_smaller)

pub spec fn Worklist.has(self, number: Int) -> Bool { @heap.items().has(number) }

pub fn Worklist.new() -> Worklist {
  claim every number: Int { not result.has(number) }

  Worklist { heap: Heap() }
}

pub fn Worklist.add(edit self, number: Int) {
  claim every other: Int { @has(other) == (other == number or (old self).has(other)) }

  @heap.push(number, is_smaller)
}

pub fn Worklist.take_first(edit self) -> Int? {
  claim if result is some(first) { (old self).has(first) }
  claim every other: Int { @has(other) == (result != other and (old self).has(other)) }
  claim every other: Int {
    if @has(other) { result is some(first) and first < other }
  }

  first = try @heap.pop(is_smaller)
  while @heap.peek() is some(next) and next == first {
    invariant is_heap(@heap.items(), is_smaller)
    invariant every other: Int {
      other == first or @heap.items().has(other) == (old self).has(other)
    }

    @heap.pop(is_smaller)
  }

  proof heap_root_is_minimum(@heap.items(), is_smaller)
  first
}

fn is_smaller(a: Int, b: Int) -> Bool { a < b }
