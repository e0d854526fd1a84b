import ./samples { picture_of, pool }

fn mistake_in(file: [u8]) -> Text {
  _ = mazes_in(file) catch e { return e.message() }
  "no mistake"
}

fn mistake_with(before: Str, after: Str) -> Text {
  expect pool.count(before) == 1
  mistake_in(pool.replace(before, after))
}

test "reads a maze's name, tip, water, pumps and picture" {
  drawn = picture_of(pool)
  expect mazes_in(pool) == [
    Sketch {
      name: "Pool",
      tip: "Mind: it's wet.",
      maze: Maze {
        ..picture.read_layout(drawn).maze,
        pumps: [Pump { from: 2, to: 1 }, Pump { from: 1, to: 0 }],
      },
      ball: Spot { row: 1, column: 3 },
      water: [3, 0, 2],
      is_open: [false, false],
    },
  ]
}

test "the lines after the name are optional, and can be in any order" {
  [name, tip, water, pumps, ..] = pool.lines() else panic("the pool has all four lines")
  expect mazes_in("{name}\n{pumps}\n{water}\n{tip}\n{picture_of(pool)}") == mazes_in(pool)

  bare = mazes_in("{name}\n{picture_of(pool)}")[0]
  expect bare.tip is none and bare.water == [0, 0, 0] and bare.maze.pumps.is_empty()
}

test "blank lines, trailing spaces and Windows line ends are ignored, but their lines count" {
  loose = "\r\n" + pool.replace("\n", "  \r\n \t\r\n")
  expect mazes_in(loose) == mazes_in(pool)
  expect mistake_in(loose.replace("C  #", "C ?#")).starts_with("line 18, column 7: ")
  expect mistake_in(loose.replace("C  #", "C o#")).starts_with("line 18, column 7: ")
}

// A good file, in one of the ways that an editor might save it.
data Saved { choice: u8, has_mark: Bool, has_blank_lines: Bool, has_windows_ends: Bool }

fn Saved.contents(self) -> Text {
  choices = [pool, samples.left_ajar, samples.chimney]
  mark = if @has_mark { "\u{feff}" } else { "" }
  blank = if @has_blank_lines { "  \n" } else { "" }
  file = "{mark}{blank}{choices[Int(@choice) % choices.size]}\n{blank}"
  if @has_windows_ends { file.replace("\n", "\r\n") } else { file }
}

type Batch = List<Saved> where 1 <= it.size <= 50

test "good files that are joined have just the mazes that they had alone" (files: Batch) {
  texts = files.map(file => file.contents())
  expect mazes_in(texts.join("")) == texts.flat_map(text => mazes_in(text))
}

test "a byte-order mark is ignored at the start of any line, and isn't a column" {
  var rows = pool.lines().map(row => "{row}")
  rows[each(0..rows.size)].insert(0, "\u{feff}")
  marked = rows.join("\n")
  expect mazes_in(marked) == mazes_in(pool)
  expect mistake_in(marked.replace("C  #", each("C ?#", "C o#", "C \u{feff}#")))
    .starts_with("line 9, column 7: ")
}

test "a file has 1 to 50 mazes" {
  expect mistake_in(each("", "\n \r\n")) == "there's no maze in this file"
  expect mazes_in("{pool}\n".repeat(50)).size == 50
  expect mistake_in("{pool}\n".repeat(51)) == "line 501: a file can have at most 50 mazes"
}

test "a name has 1 to 18 characters and a tip 1 to 78, with no control characters" {
  expect mistake_with("Pool", each("P", "é".repeat(18))) == "no mistake"
  expect mistake_with("Pool", each("", "é".repeat(19), "é".repeat(2000)))
    == "line 1: a name has to have 1 to 18 characters"
  expect mistake_with("Mind: it's wet.", each("M", "€".repeat(78))) == "no mistake"
  expect mistake_with("Mind: it's wet.", each("", "x".repeat(79)))
    == "line 2: a tip has to have 1 to 78 characters"
}

test "a name or a tip that could garble the screen is refused" {
  odd = each("\t", "\u{1b}[2J", "\u{0}", "\u{7f}", "\u{9b}", "\rx", "\u{202e}")
  expect mistake_with("Pool", "Pool{odd}") == "line 1: a name can't have control characters"
  expect mistake_with("Mind", "{odd}Mind") == "line 2: a tip can't have control characters"
  expect mistake_in(concat(["name: Caf", [0xe9]])) == "line 1: this isn't UTF-8 text"
}

// Unicode's white space, less the plain space and control characters, and then the five with no
// width.
const blanks = "\u{a0}\u{1680}\u{2000}\u{2001}\u{2002}\u{2003}\u{2004}\u{2005}\u{2006}\u{2007}"
  + "\u{2008}\u{2009}\u{200a}\u{202f}\u{205f}\u{3000}\u{200b}\u{200c}\u{200d}\u{2060}\u{feff}"

test "a name or a tip can't have only blank characters" {
  blank = each(blanks.char_list())
  text = each("{blank}", "{blank} \u{200b}{blank}")
  expect mistake_with("Pool", text) == "line 1: a name can't be blank"
  expect mistake_with("Mind: it's wet.", text) == "line 2: a tip can't be blank"
}

test "blank characters are kept beside any other, even one that can't be seen" {
  blank = each(blanks.char_list())
  text = "{blank}{each("x", "\u{ad}")}{blank}"
  sketch = mazes_in(pool.replace("Pool", text).replace("Mind: it's wet.", text))[0]
  expect sketch.name == text and sketch.tip == text
}

test "a line that's out of place is refused" {
  expect mistake_with("name: Pool", each("tip: Hi", "###", "Name: Pool"))
    == "line 1: a maze has to begin with a `name:` line"
  expect mistake_with("tip:", each("par:", " tip:", "Tip:"))
    == "line 2: a line with a colon has to begin `name:`, `tip:`, `water:`, `pumps:` or `open:`"
  expect mistake_with("water:", "water").starts_with("line 3, column 1: a square has to be")
  expect mistake_with("A 3", "A 3{" ".repeat(1000)}, B 1")
    == "line 3: this line is over 1000 bytes long"
}

test "a tip, water or pumps can only be given once, before the picture" {
  (key, value) = each(("tip", "Hi"), ("water", "B 1"), ("pumps", "A to B"))
  expect mistake_with("B to A", "B to A\n{key}: {value}")
    == "line 5: this maze already has a `{key}:` line"
  expect mistake_in("{pool}\n{key}: {value}")
    == "line 11: a maze's `{key}:` line has to come before its picture"
}

test "water has to fit, in chambers that exist, once each" {
  expect mistake_with("A 3", each("A 0", "A 5", "A  5 ,B 1")) == "no mistake"
  expect mistake_with("A 3", each("A 6", "A 99999999999999999999999"))
    == "line 3: too much water for A, which holds 5 buckets"
  expect mistake_with("A 3", "D 0") == "line 3: this maze has no chamber D"
  expect mistake_with("A 3", "C 0") == "line 3: chamber C is given water twice"
  expect mistake_with("C 2, A 3", each("", "A", "A3", "a 3", "A -1", "A 3,", "A 3 C 2", "A 1.5"))
    == "line 3: water has to be written like `water: A 8, C 12`"
}

test "there are at most nine pumps, all different, between chambers that exist" {
  expect mistake_with("B to A", each("D to A", "A to D")) == "line 4: this maze has no chamber D"
  expect mistake_with("B to A", "B to B") == "line 4: a pump has to join two different chambers"
  expect mistake_with("B to A", "C to B") == "line 4: the pump C to B is listed twice"
  expect mistake_with(
    "C to B, B to A",
    each("", "C", "CB", "C B", "c to b", "C to B,", "C to B to A"),
  ) == "line 4: pumps have to be written like `pumps: C to B, B to A`"

  nine = "A to B, A to C, A to D, B to A, B to C, B to D, C to A, C to B, C to D"
  tanks = "#*########\n#Ao#B#C#D#\n##########"
  expect mistake_in("name: P\npumps: {nine}\n{tanks}") == "no mistake"
  expect mistake_in("name: P\npumps: {nine}, D to A\n{tanks}")
    == "line 2: a maze can have at most 9 pumps"
}

// The pool, with this as its second line.
fn pool_with(line: Str) -> Text { pool.replace("Pool", "Pool\n{line}") }

test "just the gates that are listed begin open, and nothing else changes" {
  (list, first, second) = each(
    ("1", true, false),
    ("2", false, true),
    ("02", false, true),
    ("1, 2", true, true),
    ("2,1", true, true),
    ("  2 ,  1 \r", true, true),
  )

  expect mazes_in(pool_with("open: {list}"))
    == [Sketch { ..mazes_in(pool)[0], is_open: [first, second] }]
}

test "an open line can be anywhere among the others, and is only for its own maze" {
  rows = pool.lines()
  at = each(1..=4)
  file = (rows[..at] + ["open: 2"] + rows[at..] + rows).join("\n")
  expect mazes_in(file).map(sketch => sketch.is_open) == [[false, true], [false, false]]
}

test "an open line can only be given once, before the picture" {
  expect mistake_in(pool_with("open: 1\nopen: 2"))
    == "line 3: this maze already has an `open:` line"
  expect mistake_in("{pool}\nopen: 1")
    == "line 11: a maze's `open:` line has to come before its picture"
}

test "an open line lists gates that exist, once each, with commas between them" {
  expect mistake_in(pool_with("open: 2, 1, {each("2", "02")}")) == "line 2: gate 2 is listed twice"
  absent = each(3, 9, 10)
  expect mistake_in(pool_with("open: 1, {absent}")) == "line 2: this maze has no gate {absent}"
  expect mistake_in("name: P\nopen: 1\n#*##\n#Ao#\n####") == "line 2: this maze has no gate 1"

  odd = each(
    "",
    ",",
    "1,",
    ",1",
    "1,,2",
    "1 2",
    "1 and 2",
    "none",
    "0",
    "-1",
    "+1",
    "1.0",
    "9".repeat(30),
  )
  expect mistake_in(pool_with("open: {odd}"))
    == "line 2: open gates have to be written like `open: 3, 2`"
}

fn tank(columns: Int, rows: Int) -> Text {
  inside = "#{" ".repeat(columns - 2)}#\n".repeat(rows - 3)
  "name: Tank\n{"*".repeat(columns)}\n#Ao{" ".repeat(columns - 4)}#\n{inside}{"#".repeat(columns)}"
}

test "a picture is at most 26 squares wide and 20 high" {
  expect mazes_in(tank(26, 20))[0].maze.chambers[0].capacity() == 24 * 18
  expect mistake_in(tank(each(27, 5000), 20))
    == "line 2, column 27: a picture can be at most 26 squares wide"
  expect mistake_in(tank(26, 21)) == "line 22: a picture can be at most 20 squares high"
}

test "a wrong square is given by its line and column" {
  expect mistake_with("C  #", each("C x#", "C █#", "C :#", "C \t#", "C 0#"))
    == `line 9, column 7: a square has to be one of # / \ * o, a space, 1 to 9 or A to Z`
  expect mistake_with("#A o", " A o")
    == "line 6, column 1: a square on the edge has to be a wall (#) or a way out (*)"
  expect mistake_with("C  #", "C D#") == "line 9, column 7: this chamber already has another letter"
  expect mistake_with("C  #", "C  ##") == "line 9: this row's width is 9, but the first row's is 8"
}

test "something missing is reported at the maze's name" {
  (before, after, problem) = each(
    ("*", "#", "no way out (*)"),
    (" o#", "  #", "no ball (o)"),
    ("2#", "3#", "no gate 2, and numbers can't be skipped"),
    ("#C ", "#D ", "no chamber C, and letters can't be skipped"),
    (pool, "name: Nothing\ntip: Yet", "no picture"),
  )

  expect mistake_in("{pool}\n\n{pool.replace(before, after)}\n{each("", pool)}")
    == "line 12: this maze has {problem}"
}

// Renames a picture's marks so that they keep their order, and none of the series is skipped.
fn without_skips(drawn: Str, series: Str) -> Text {
  var renamed: Text = drawn
  for index, mark in series.bytes.filter(each => drawn.has(each)) {
    renamed = renamed.replace("{Char(mark)}", "{Char(series[index])}")
  }

  renamed
}

test "whichever square is changed, a skip is reported just when no square is wrong" {
  drawn = picture_of(pool).replace("B", each("B", "F")).replace("1", each("1", "5"))
  mark = each("A", "D", "F", "Z", "1", "3", "5", "9", "o", "#", "*", " ")
  for at, square in drawn.bytes {
    if square == '\n' { continue }

    slipped = "{drawn[..at]}{mark}{drawn[at + 1..]}"
    lettered = without_skips(slipped, "ABCDEFGHIJKLMNOPQRSTUVWXYZ")
    renamed = without_skips(lettered, "123456789")
    mistake = mistake_in("name: Slip\n{slipped}")
    other_mistake = mistake_in("name: Slip\n{renamed}")
    if other_mistake.contains("column") or other_mistake.contains("row's width") {
      expect mistake == other_mistake
    } else {
      expect mistake.ends_with("letters can't be skipped") == (slipped != lettered)
      expect mistake.ends_with("can't be skipped") == (slipped != renamed)
    }
  }
}

const riddled = `
  name: Riddled
  open: 3
  pumps: A to H
  water: A 2
  ##########/#
  #A1B4C4D#9##
  ############
  #oE#oF#Z  ##
  ####### # ##
  #A#XY# #####
  #############
  `

test "of several mistakes in a maze, each is reported once those before it are mended" {
  var file: Text = riddled
  for (mistake, wrong, mended) in [
    ("line 11: this row's width is 13", "#".repeat(13), "#".repeat(12)),
    ("line 5, column 11: a square on the edge", "/", "#"),
    ("line 10, column 2: this is already in the picture", "#A#", "###"),
    ("line 10, column 5: this chamber already has another letter", "XY", "##"),
    ("line 8, column 8: a ridge divides", "# # #", "#   #"),
    ("line 10, column 7: this chamber has no letter", "# #", "###"),
    ("line 6, column 7: this is already in the picture", "C4D", "C#D"),
    ("line 6, column 10: a gate has to be between", "9", "#"),
    ("line 8, column 5: this is already in the picture", "oE#oF", " E# F"),
    ("line 1: this maze has no chamber G, and letters", "Z", "G"),
    ("line 1: this maze has no gate 2, and numbers", "B4C", "B2C"),
    ("line 1: this maze has no ball", " E", "oE"),
    ("line 1: this maze has no way out", "#A1", "*A1"),
    ("line 4: too much water for A", "A 2", "A 1"),
    ("line 3: this maze has no chamber H", "to H", "to G"),
    ("line 2: this maze has no gate 3", "open: 3", "open: 2"),
  ] {
    expect mistake_in(file).starts_with(mistake)
    file = file.replace(wrong, mended)
  }

  expect mistake_in(file) == "no mistake"
}
