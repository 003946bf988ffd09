test "numbers come out in order, once each" (steps: List<u16?>) {
  var worklist = Worklist.new(1 << 16), model = List<Int>()
  for step in steps + List<u16?>.filled(steps.size + 1, none) {
    if step is some(number) {
      worklist.add(number)
      model.push(number)
    } else {
      first = model.min()
      expect worklist.take_first() == first
      model.retain(number => first != number)
    }
  }
}
