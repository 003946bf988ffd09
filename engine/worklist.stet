// A set of numbers that are taken out smallest first.

// A number may be in the heap several times, which is cheaper than looking for it.
pub type Worklist { heap: Heap<Int> }

pub fn Worklist.new() -> Worklist { Worklist { heap: Heap() } }

pub fn Worklist.add(edit self, number: Int) { @heap.push(number, is_smaller) }

pub fn Worklist.take_first(edit self) -> Int? {
  first = try @heap.pop(is_smaller)
  while @heap.peek() is some(next) and next == first { @heap.pop(is_smaller) }
  first
}

fn is_smaller(a: Int, b: Int) -> Bool { a < b }
