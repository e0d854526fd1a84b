// What the player can type. Capitals and extra spaces don't matter.
import ./maze { Pump, chamber_name, gate_name }
import ./moves { Action }

// The commands that are a single word.
pub type Word = undo | restart | hint | look | next | mazes | rules | help | quit

// `flip` opens a closed gate, and closes an open one. Gates and mazes count from 0 here.
pub type Command = act(Action) | flip(gate: Size) | go_to(maze: Size) | word(Word)

pub fn parse(line: Str) -> Command? {
  lowered = line.lower_ascii()
  match lowered.words().list() {
    [] => :word(:look)
    ["open", gate] => :act(:open(try parse_number(gate)))
    ["close", gate] => :act(:close(try parse_number(gate)))
    ["maze", number] => :go_to(try parse_number(number))
    ["pump", from, "to", to] | ["pump", from, to] | [from, to] => parse_pump(from, to)
    [word] => parse_word(word)
    else => none
  }
}

fn parse_word(word: Str) -> Command? {
  if Word.from_name(word) is some(known) { return :word(known) }
  if parse_number(word) is some(gate) { return :flip(gate) }
  if word.size == 2 and word.is_ascii() { return parse_pump(word[..1], word[1..]) }
  none
}

// Players count from 1, and the result counts from 0.
pub fn parse_number(word: Str) -> Size? {
  number = try word.parse_digits(10)
  if number == 0 { none } else { Size.of(number - 1) }
}

fn parse_pump(from: Str, to: Str) -> Command? {
  :act(:pump(Pump { from: try parse_chamber(from), to: try parse_chamber(to) }))
}

fn parse_chamber(word: Str) -> Size? {
  if word.size == 1 and word[0] is 'a'..='z' { Int(word[0] - 'a') } else { none }
}

// What the player would type for an action.
pub fn spell(action: Action) -> Text {
  match action {
    :open(gate) => "open {gate_name(gate)}"
    :close(gate) => "close {gate_name(gate)}"
    :pump(pump) => "pump {chamber_name(pump.from)} {chamber_name(pump.to)}"
  }
}
