test "numbers come out in order, once each" (steps: List<u16?>) {
  var worklist = Worklist.new(1 << 16), model = List<Int>()
  for step in steps + List<u16?>.filled(steps.size + 1, none) {
    if step is some(number) {
      worklist.add(number)
      model.push(number)
    } else {
      first = model.min()
      expect worklist.first() == first
      lowest = first else continue
      if lowest % 3 > 0 {
        worklist.remove_first(lowest)
        model.retain(number => number != lowest)
      } else {
        bits = worklist.take_word(lowest)
        for bit in 0..64 {
          expect ((bits >> bit) & 1 == 1) == model.has(lowest / 64 * 64 + bit)
        }

        model.retain(number => number / 64 != lowest / 64)
      }
    }
  }
}
