fn tape_of(words: [Int]) -> Tape {
  var tape = Tape.new()
  for word in words {
    tape.loose.push(word)
    tape.settle()
  }

  tape
}

fn Tape.words(self) -> List<Int> { List.filled_by(@size(), at => @word(at)) }

test "a word at the edge of each width reads back the same" {
  edge = each(Int(i16.max_value()), Int(i32.max_value()), Int.max_value() - 1)
  var words = List.filled_by(max_loose + 3, at => at % 100 - 50)
  words[each(0, 2 * block_size - 1)] = each(edge, edge + 1, -edge - 1, -edge - 2)
  tape = tape_of(words)
  expect tape.words() == words and tape.loose.size == 3
}

test "one tape can be appended to another" {
  head = List.filled_by(each(0, 7, max_loose + 7), at => at)
  tail = List.filled_by(each(0, 5, 2 * max_loose + 5), at => -at * at)
  var tape = tape_of(head)
  tape.append(tape_of(tail))
  expect tape.words() == head + tail
}
