// A maze on the game's list: one of the seven, or one from a file.
import ./designs
import ./puzzle { Puzzle }

// One of the seven isn't checked until it's opened, so that the game starts at once.
type Source = built_in(index: Size) | checked(Puzzle)

pub type Listing { pub readonly name: Text, pub readonly tip: Text?, source: Source }

// One of the seven begins with its gates closed, and one from a file with them as it was checked.
pub spec fn Listing.begins_with(self, is_open: [Bool]) -> Bool {
  match @source {
    :built_in(_) => not is_open.has(true)
    :checked(puzzle) => is_open == puzzle.start.is_open
  }
}

pub fn Listing.new(take name: Text, take tip: Text?, take puzzle: Puzzle) -> Listing {
  claim result.begins_with(puzzle.start.is_open)

  Listing { name, tip, source: :checked(puzzle) }
}

pub fn built_in() -> List<Listing> {
  List.filled_by(designs.all.size, index => {
    sketch = designs.all[index].sketch
    Listing { name: sketch.name, tip: sketch.tip, source: :built_in(index) }
  })
}

pub fn Listing.par(self) -> Int {
  match @source {
    :built_in(index) => designs.all[index].par
    :checked(puzzle) => puzzle.par
  }
}

pub fn Listing.open(self) -> Puzzle {
  // The par in the list of mazes is the one that was checked.
  claim result.par == @par()

  claim @begins_with(result.start.is_open)

  match @source {
    :built_in(index) => designs.all[index].check() catch e { panic("{@name} fails its check: {e}") }
    :checked(puzzle) => puzzle
  }
}
