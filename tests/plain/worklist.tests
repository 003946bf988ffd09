test "numbers come out in order, once each" (numbers: List<u8>) {
  var worklist = Worklist.new(), taken = List<Int>()
  for number in numbers { worklist.add(number) }
  while worklist.take_first() is some(number) { taken.push(number) }
  expect taken == Set.of(numbers.map(number => Int(number))).keys().sorted()
}
