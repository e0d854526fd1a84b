// Reads a file of mazes, whose format is in README.md. A mistake that shows in one line is reported
// before the next is read, so no file can make this hold more than the limits allow.
import ./command
import ./lines { Line }
import ./maze { Maze, Pump, Spot, chamber_name, gate_name }
import ./picture { Fault, Layout, PictureError }
import ./water { all_water_fits }

const max_mazes = 50
const max_columns = 26
const max_rows = 20
const max_pumps = 9
const max_name_chars = 18
const max_tip_chars = 78

// A maze that's well written, but hasn't been checked.
pub data Sketch {
  name: Text,
  tip: Text?,
  maze: Maze,
  ball: Spot,
  water: List<Int>,
  is_open: List<Bool>,
} where all_water_fits(maze, water) and is_open.size == maze.gates.size

// Lines and columns count from 1.
pub type Mistake =
  | no_maze
  | in_line(line: Size, problem: Text)
  | at_square(line: Size, column: Int, problem: Text)

pub fn Mistake.message(self) -> Text {
  match self {
    :no_maze => "there's no maze in this file"
    :in_line(line, problem) => "line {line}: {problem}"
    :at_square(line, column, problem) => "line {line}, column {column}: {problem}"
  }
}

data Numbered<T> { line: Size, value: T }
data Fill { chamber: Size, buckets: Size }

// The lines that may come between a maze's name and its picture.
table Field | article: Str {
  tip       | "a"
  water     | "a"
  pumps     | "a"
  open      | "an"
}

// What has been read of one maze so far.
data Draft {
  name: Numbered<Text>,
  given: List<Field> = [],
  tip: Text? = none,
  water: Numbered<List<Fill>>? = none,
  pumps: Numbered<List<Pump>>? = none,
  open_gates: Numbered<List<Size>>? = none,
  rows: List<Numbered<Text>> = [],
}

type Reading { sketches: List<Sketch> = [], draft: Draft? = none }

pub fn read_mazes<E>(next_chunk: fn() -> List<u8>? fails E) -> List<Sketch> {
  var reading = Reading {}
  lines.for_each(next_chunk, line => {
    reading.add(line)
    if line.is_too_long {
      refuse(line.number, "this line is over {lines.max_bytes} bytes long")
    }
  })

  last = reading.draft else fail Mistake.no_maze
  reading.sketches + [last.finish()]
}

// Reads a file that's already in memory.
pub fn mazes_in(file: [u8]) -> List<Sketch> {
  var rest: List<u8>? = copy file
  read_mazes(() => rest.take())
}

fn refuse(line: Size, problem: Str) -> never { fail Mistake.in_line(line, problem) }

fn Reading.add(edit self, line: Line) {
  text = line.bytes.utf8_lossy()
  if text.is_blank() { return }

  field = split_field(text)
  if field is not none and line.bytes.utf8() is none {
    refuse(line.number, "this isn't UTF-8 text")
  }

  if field is some(("name", name)) { return @begin(line.number, name) }

  edit draft = @draft else refuse(line.number, "a maze has to begin with a `name:` line")
  if field is some((key, value)) {
    draft.add_field(line.number, key, value)
  } else {
    draft.add_row(line.number, text)
  }
}

// Splits a line such as "tip: Look up." Any other line is taken for a row of the picture.
fn split_field(text: Str) -> (Str, Str)? {
  (key, some(value)) = text.cut(':') else return none
  is_word = not key.is_blank() and key.trim().bytes.all(byte => byte.is_letter())
  if is_word { (key, value.trim_chars(" ")) } else { none }
}

fn Reading.begin(edit self, line: Size, name: Str) {
  if @draft is some(previous) { @sketches.push(previous.finish()) }
  if @sketches.size == max_mazes { refuse(line, "a file can have at most {max_mazes} mazes") }
  @draft = Draft { name: Numbered { line, value: read_text(line, "name", name, max_name_chars) } }
}

fn Draft.add_field(edit self, line: Size, key: Str, value: Str) {
  field = Field.from_name(key) else refuse(
    line,
    "a line with a colon has to begin `name:`, `tip:`, `water:`, `pumps:` or `open:`",
  )

  @require_in_place(line, field)
  @given.push(field)
  match field {
    :tip => @tip = read_text(line, key, value, max_tip_chars)
    :water => @water = Numbered { line, value: read_water(line, value) }
    :pumps => @pumps = Numbered { line, value: read_pumps(line, value) }
    :open => @open_gates = Numbered { line, value: read_open_gates(line, value) }
  }
}

// A field comes before the picture, and once at most.
fn Draft.require_in_place(self, line: Size, field: Field) {
  if not @rows.is_empty() {
    refuse(line, "a maze's `{field.name}:` line has to come before its picture")
  }

  if @given.has(field) {
    refuse(line, "this maze already has {field.article} `{field.name}:` line")
  }
}

fn read_text(line: Size, key: Str, text: Str, max_chars: Int) -> Text {
  if not 1 <= text.char_count() <= max_chars {
    refuse(line, "a {key} has to have 1 to {max_chars} characters")
  }

  if text.chars.any(char => char.is_unsafe_to_print()) {
    refuse(line, "a {key} can't have control characters")
  }

  if text.is_blank() { refuse(line, "a {key} can't be blank") }
  text
}

fn read_water(line: Size, list: Str) -> List<Fill> {
  var fills = List<Fill>()
  for entry in list.split(',') {
    fill = parse_fill(entry) else refuse(line, "water has to be written like `water: A 8, C 12`")
    if fills.any(other => other.chamber == fill.chamber) {
      refuse(line, "chamber {chamber_name(fill.chamber)} is given water twice")
    }

    fills.push(fill)
  }

  fills
}

fn read_pumps(line: Size, list: Str) -> List<Pump> {
  var pumps = List<Pump>()
  for entry in list.split(',') {
    pump =
      parse_pump(entry) else refuse(line, "pumps have to be written like `pumps: C to B, B to A`")
    if pump.from == pump.to { refuse(line, "a pump has to join two different chambers") }
    if pumps.has(pump) {
      refuse(line, "the pump {chamber_name(pump.from)} to {chamber_name(pump.to)} is listed twice")
    }

    if pumps.size == max_pumps { refuse(line, "a maze can have at most {max_pumps} pumps") }
    pumps.push(pump)
  }

  pumps
}

fn read_open_gates(line: Size, list: Str) -> List<Size> {
  var gates = List<Size>()
  for entry in list.split(',') {
    gate = command.parse_number(entry.trim())
      else refuse(line, "open gates have to be written like `open: 3, 2`")
    if gates.has(gate) { refuse(line, "gate {gate_name(gate)} is listed twice") }
    gates.push(gate)
  }

  gates
}

fn parse_fill(entry: Str) -> Fill? {
  [letter, amount] = entry.words().list() else return none
  Fill { chamber: try parse_chamber(letter), buckets: try amount.bytes.parse_size_clamped() }
}

fn parse_pump(entry: Str) -> Pump? {
  [from, "to", to] = entry.words().list() else return none
  Pump { from: try parse_chamber(from), to: try parse_chamber(to) }
}

fn parse_chamber(word: Str) -> Size? {
  if word.size == 1 and word[0] is 'A'..='Z' { Int(word[0] - 'A') } else { none }
}

fn Draft.add_row(edit self, line: Size, row: Str) {
  // All the squares before the first unknown one are ASCII, so here bytes count columns.
  for at, mark in row.bytes {
    if at == max_columns {
      fail Mistake.at_square(line, at + 1, "a picture can be at most {max_columns} squares wide")
    }

    if not picture.is_in_key(mark) {
      fail Mistake.at_square(line, at + 1, Fault.unknown_square.message)
    }
  }

  if @rows.size == max_rows {
    refuse(line, "a picture can be at most {max_rows} squares high")
  }

  @rows.push(Numbered { line, value: row })
}

// Mistakes are reported in the order of these steps, whatever the order of the lines.
fn Draft.finish(self) -> Sketch {
  Layout { maze, ball } = @layout()
  water = @starting_water(maze)
  pumps = @checked_pumps(maze)
  is_open = @starting_gates(maze)
  Sketch { name: @name.value, tip: @tip, maze: Maze { ..maze, pumps }, ball, water, is_open }
}

fn Draft.layout(self) -> Layout {
  if @rows.is_empty() { fail @missing("picture") }
  picture.read_layout(@rows.map(row => row.value).join("\n")) catch e { fail @locate(e) }
}

fn Draft.starting_water(self, maze: Maze) -> List<Int> {
  var water = List.filled(maze.chambers.size, 0)
  fills = @water else return water
  for fill in fills.value {
    require_chamber(fills.line, maze, fill.chamber)
    capacity = maze.chambers[fill.chamber].capacity()
    if fill.buckets > capacity {
      room = capacity.with_noun("bucket", "buckets")
      refuse(fills.line, "too much water for {chamber_name(fill.chamber)}, which holds {room}")
    }

    water[fill.chamber] = fill.buckets
  }

  water
}

fn Draft.checked_pumps(self, maze: Maze) -> List<Pump> {
  pumps = @pumps else return []
  for pump in pumps.value { require_chamber(pumps.line, maze, max(pump.from, pump.to)) }
  pumps.value
}

// Says for each gate whether it begins open.
fn Draft.starting_gates(self, maze: Maze) -> List<Bool> {
  var is_open = List.filled(maze.gates.size, false)
  gates = @open_gates else return is_open
  for gate in gates.value {
    if gate >= maze.gates.size {
      refuse(gates.line, "this maze has no gate {gate_name(gate)}")
    }

    is_open[gate] = true
  }

  is_open
}

fn require_chamber(line: Size, maze: Maze, chamber: Size) {
  if chamber >= maze.chambers.size {
    refuse(line, "this maze has no chamber {chamber_name(chamber)}")
  }
}

fn Draft.locate(self, error: PictureError) -> Mistake {
  match error {
    :ragged(row) => {
      widths = "{@rows[row].value.size}, but the first row's is {@rows[0].value.size}"
      :in_line(@rows[row].line, "this row's width is {widths}")
    }
    :at(spot, fault) => :at_square(@rows[spot.row].line, spot.column + 1, fault.message)
    :skipped_letter(letter) => @missing("chamber {letter}, and letters can't be skipped")
    :skipped_number(number) => @missing("gate {number}, and numbers can't be skipped")
    :no_ball => @missing("ball (o)")
    :no_exit => @missing("way out (*)")
  }
}

// Something that's missing has no line of its own, so it's reported at the maze's name.
fn Draft.missing(self, what: Str) -> Mistake { :in_line(@name.line, "this maze has no {what}") }
