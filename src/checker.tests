import ./samples

fn verdict_on(file: Str) -> Text {
  sketch = samples.mazes_in(file)[0]
  judge(sketch).line(0, sketch.name)
}

test "a maze with too many positions is refused, before its ways out are looked at" {
  set_time_limit(120s)
  expect verdict_on(samples.nine_locks) == "1 Nine Locks: refused, more than 20000 positions"
}

test "a dry ball is refused, before the positions are counted" {
  expect verdict_on(samples.nine_locks.replace("A 4", "A 3"))
    == "1 Nine Locks: refused, the ball isn't at rest under water"
}

// Gate 1 lets the ball up, and gates 2 and 3 let it down.
const two_ways = `
  name: Two Ways
  water: A 2, B 1
  ##*##
  ##B##
  ##1##
  #Ao##
  ##2##
  ##C##
  ##3##
  #D  *
  # \\#
  # ###
  # ###
  #####
  `

test "a way out with no rise is reported before one with no fall, even if it's longer than par" {
  expect verdict_on(two_ways) == "1 Two Ways: refused, out without a rise: open 2, open 3"
  expect verdict_on(two_ways.replace("#D  *", "#D  #"))
    == "1 Two Ways: refused, out without a fall: open 1"
}

test "the three mazes that come with the game pass, with a par of 7 or more" {
  sketches = samples.mazes_in(samples.shipped)
  expect sketches.size == 3
  expect judge(sketches[each(0..3)]) is :passed(solved, _) and solved.par >= 7
}
