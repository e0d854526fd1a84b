// A sitting at the game, which answers each line that the player types with some lines of its own.
import ./command { Word }
import ./draw
import ./game { Game }
import ./listing { Listing }
import ./moves { Action }
import ./pages
import ./story

// `best` has the fewest moves in which each maze has been solved.
pub type Session {
  listings: List<Listing>,
  style: draw.Style,
  index: Size,
  game: Game,
  best: List<Size?>,
  pub readonly has_quit: Bool = false,
}
  claim @index < @listings.size and @listings[@index].begins_with(@game.puzzle.start.is_open)

// The gates are as this maze begins, and no move is counted.
spec fn Session.is_fresh(self) -> Bool {
  @listings.get(@index) is some(listing)
    and listing.begins_with(@game.state.is_open)
    and @game.move_count() == 0
}

pub fn Session.new(
  take listings: List<Listing>,
  index: Size,
  style: draw.Style = :plain,
) -> Session {
  claim result.listings == listings and result.index == index and result.is_fresh()

  game = Game(listings[index].open())
  Session { best: List.filled(listings.size, none), listings, style, index, game }
}

pub fn Session.greeting(self) -> Text { "{pages.welcome}\n{@introduction()}" }

pub fn Session.answer(edit self, line: Str) -> Text {
  claim @listings == old @listings
  claim if command.parse(line) is some(:word(:restart)) { @index == old @index and @is_fresh() }

  match command.parse(line) else return "That isn't a command. Type `help` to see them." {
    :act(action) => @play(action)
    :flip(gate) =>
      @play(if @game.state.is_open.get(gate) == true { :close(gate) } else { :open(gate) })
    :go_to(index) => @go_to(index)
    :word(:undo) => if @game.undo() {
      @scene("You take back a move.")
    } else {
      "There's no move to take back."
    }
    :word(:restart) => {
      @game = Game(@game.puzzle)
      @introduction()
    }
    :word(:hint) => @hint()
    :word(:look) => @introduction()
    :word(:next) => if @index + 1 < @listings.size {
      @go_to(@index + 1)
    } else {
      "This is the last maze. Type `mazes` to see them all."
    }
    :word(:mazes) => @scorecard()
    :word(:rules) => pages.rules
    :word(:help) => pages.help
    :word(:quit) => {
      @has_quit = true
      "Mind the wet floor."
    }
  }
}

const already_out = "The ball is already out. Type `next`, `restart` or `undo`."

fn Session.play(edit self, action: Action) -> Text {
  before = @game.state
  @game.play(action) catch e {
    return match e {
      moves.Refusal(refusal) => story.tell_refusal(refusal)
      game.AlreadyOut(_) => already_out
    }
  }

  water = story.tell_water(action, before, @game.state)
  ball = story.tell_ball(@game.puzzle.maze, @game.state, @game.path)
  if not @game.is_won() { return @scene("{water}\n{ball}") }

  count = @game.move_count()
  @best[@index] = min(count, @best[@index] else count)
  score = story.tell_score(count, @game.puzzle.par)
  @scene("{water}\n{ball}\nThe ball is free in {score}! {@invitation()}")
}

fn Session.invitation(self) -> Text {
  if @best.all(score => score is not none) { return "You've solved every maze." }
  if @index + 1 < @listings.size { "Type `next` to go on." } else { "Type `mazes` for the rest." }
}

fn Session.go_to(edit self, index: Size) -> Text {
  claim if index < @listings.size { @index == index and @is_fresh() }

  if index >= @listings.size { return "The mazes go from 1 to {@listings.size}." }
  @game = Game(@listings[index].open())
  @index = index
  @introduction()
}

fn Session.hint(self) -> Text {
  way = @game.way_out() else return "There's no way out from here. Type `undo` or `restart`."
  first = way.first() else return already_out
  "Try `{command.spell(first)}`. The ball can be out in {way.size.with_noun("move", "moves")}."
}

fn Session.scorecard(self) -> Text {
  number_width = "{@listings.size}".size
  var par_width = 2
  for listing in @listings { par_width = max(par_width, "{listing.par()}".size) }

  List
    .filled_by(@listings.size, index => {
      listing = @listings[index]
      pointer = if index == @index { ">" } else { " " }
      number = "{index + 1}".pad_start(number_width)
      par = "{listing.par()}".pad_start(par_width)
      entry = "{pointer} {number}  {listing.name.pad_end(18)} par {par}"
      if @best[index] is some(count) {
        "{entry}   {story.tell_score(count, listing.par())}"
      } else {
        entry
      }
    })
    .join("\n")
}

fn Session.introduction(self) -> Text { @scene(@listings[@index].tip) }

// The whole maze, with any caption below it.
fn Session.scene(self, caption: Str?) -> Text {
  maze = @game.puzzle.maze
  title = "Maze {@index + 1} of {@listings.size}: {@listings[@index].name}"
  count = "Moves  {@game.move_count()}, par {@game.puzzle.par}"
  picture = draw.draw(maze, @game.state, @game.path, @style).join("\n")
  screen = "\n{title}\n{picture}\n{draw.gauges(maze, @game.state).join("\n")}\n{count}"
  if caption is some(text) { "{screen}\n{text}" } else { screen }
}
