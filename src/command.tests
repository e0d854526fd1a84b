test "reads gates, pumps and mazes, in their long and short forms" {
  expect parse(each("open 2", "  OPEN\t2 ")) == :act(:open(1))
  expect parse("close 1") == :act(:close(0))
  expect parse("3") == :flip(2)
  expect parse("maze 7") == :go_to(6)
  expect parse(each("pump C A", "pump c to a", "c a", "CA")) == :act(:pump(Pump { from: 2, to: 0 }))
}

test "reads each single word, and takes a blank line for a look" {
  word = each(Word.all)
  expect parse(word.name) == :word(word)
  expect parse(" ") == :word(:look)
}

test "anything else isn't a command" {
  expect parse(each("open", "open 0", "open -1", "open a", "open 1 2", "0", "pump a", "pump 1 2"))
    is none
  expect parse(each("é", "a", "swim", "undo 2", "maze 99999999999999999999999")) is none
}

test "an action reads back as it's spelled" {
  at = each(0, 8, 25)
  action = each(Action.open(at), Action.close(at), Action.pump(Pump { from: at, to: 1 }))
  expect parse(spell(action)) == :act(action)
}

test "no line causes a panic" (line: Text) { _ = parse(line) }
