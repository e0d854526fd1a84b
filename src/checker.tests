import ./listing { Listing }
import ./samples
import ./session { Session }

fn verdict_on(file: Str) -> Text {
  sketch = maze_file.mazes_in(file)[0]
  judge(sketch).line(0, sketch.name)
}

test "a maze with too many positions is refused, before its ways out are looked at" {
  set_time_limit(120s)
  expect verdict_on(samples.nine_locks) == "1 Nine Locks: refused, more than 20000 positions"
}

test "a dry ball is refused, before the positions are counted" {
  expect verdict_on(samples.nine_locks.replace("A 4", "A 3"))
    == "1 Nine Locks: refused, the ball isn't at rest under water"
}

// Gate 1 lets the ball up, and gates 2 and 3 let it down.
const two_ways = `
  name: Two Ways
  water: A 2, B 1
  ##*##
  ##B##
  ##1##
  #Ao##
  ##2##
  ##C##
  ##3##
  #D  *
  # \\#
  # ###
  # ###
  #####
  `

test "a way out with no rise is reported before one with no fall, even if it's longer than par" {
  expect verdict_on(two_ways) == "1 Two Ways: refused, out without a rise: open 2, open 3"
  expect verdict_on(two_ways.replace("#D  *", "#D  #"))
    == "1 Two Ways: refused, out without a fall: open 1"
}

test "the three mazes that come with the game pass, with a par of 7 or more" {
  sketches = maze_file.mazes_in(samples.shipped)
  expect sketches.size == 3
  expect judge(sketches[each(0..3)]) is :passed(solved, _) and solved.par >= 7
}

// Plays the route that the check gave, and expects it to win in par after both a rise and a fall.
fn expect_playable(sketch: Sketch, solved: Puzzle) {
  var player = Session([Listing(sketch.name, sketch.tip, solved)], 0), told = ""
  for action in solved.route {
    expect player.answer("look").lines().all(line => line.char_count() <= 80)
    expect player.answer("hint").starts_with("Try `{command.spell(action)}`")
    told.add(player.answer(command.spell(action)))
  }

  expect told.contains(" rises ") and told.contains(" falls ")
  expect told.ends_with("right on par! You've solved every maze.")
}

// One character of a file is replaced, or has another put before it.
data Slip { at: u16, mark: u8, is_insertion: Bool }

test "a file with a few slips in it is turned down, or else can be won in par" (
  choice: u8,
  slips: [Slip; 3],
  count: u8,
) {
  set_time_limit(120s)
  originals = [
    samples.paddling_pool,
    samples.old_friend,
    samples.plughole,
    two_ways,
    samples.level_pools,
  ]
  var file = copy originals[Int(choice) % originals.size].bytes
  marks = "###   //\\\\**o129ABDZ:,\n\r\t".bytes + [0, 0xff]
  for slip in slips[..1 + Int(count) % 3] {
    at = Int(slip.at) * 37 % file.size
    mark = marks[Int(slip.mark) % marks.size]
    if slip.is_insertion { file.insert(at, mark) } else { file[at] = mark }
  }

  sketches = maze_file.mazes_in(file) catch mistake {
    expect mistake.message().starts_with("line ")
    return
  }

  verdict = judge(sketches[0])
  expect verdict.line(0, "Slip").starts_with("1 Slip: ")
  if verdict is :passed(solved, _) { expect_playable(sketches[0], solved) }
}

test "whichever square of a maze is changed, it's turned down, or else can be won in par" {
  set_time_limit(120s)
  mark: u8 = each('#', ' ', '/', '\\', '*')
  var passes = 0
  for at in 0..samples.paddling_pool.size {
    var file = copy samples.paddling_pool.bytes
    file[at] = mark
    sketch = maze_file.mazes_in(file)[0] catch _ { continue }
    :passed(solved, _) = judge(sketch) else continue
    expect_playable(sketch, solved)
    passes += 1
  }

  expect passes > 0
}

const widest = `
  name: Eighteen Letters..
  water: A 8, C 12
  pumps: C to B, D to E, E to F, F to G, G to H, H to I, I to J, J to K, Y to Z
  #########*################
  #C     #/B#D#E#F#G#H#I#J##
  #      #  ################
  ########  #K#L#M#N#O#P#Q##
  #Ao ####  ################
  #\\ ####  #R#S#T#U#V#W#X##
  ###    1  ################
  ###\\\\\  #Y#Z############
  ########  ################
  ########  ################
  ########  ################
  ##########################
  `

test "the widest maze, with every letter and nine pumps, fits in 80 columns" {
  sketch = maze_file.mazes_in(widest)[0]
  :passed(solved, _) = judge(sketch) else panic("it's Paddling Pool with more chambers")
  expect_playable(sketch, solved)
}
