import ./grid { Grid }
import ./pairing { Alignment, Pairing }

// Reads a grid of words, with a / between rows.
pub fn words(text: Str) -> Grid<Text> {
  rows: List<List<Text>> = text.split('/').map(row => row.words().map(word => copy word))
  Grid.new(rows) catch e { panic("{e}") }
}

pub type Few = Int where 0 <= it <= 6

// A small grid of few values, so that generated ones have ties and duplicates.
pub data Sketch { height: Few, width: Few, cells: [Few; 36] }

pub fn Sketch.grid(self) -> Grid<Int> {
  rows =
    List.filled_by(@height, row => List.filled_by(@width, column => Int(@cells[row * 6 + column])))
  Grid.new(rows) catch e { panic("{e}") }
}

// Makes those of the wanted pairs that are possible.
pub fn pairing_of(old_count: Size, new_count: Size, wanted: [(Few, Few)]) -> Pairing {
  var pairing = Pairing(old_count, new_count)
  for (before, after) in wanted {
    if before >= old_count or after >= new_count { continue }
    if pairing.new_of[before] is none and pairing.old_of[after] is none {
      pairing.add(before, after)
    }
  }

  pairing
}

// Two grids whose lines are paired with no regard for their cells.
pub data Aligned {
  before: Sketch,
  after: Sketch,
  rows: List<(Few, Few)>,
  columns: List<(Few, Few)>,
}

pub fn Aligned.alignment(self) -> Alignment {
  Alignment {
    rows: pairing_of(@before.height, @after.height, @rows),
    columns: pairing_of(@before.grid().width(), @after.grid().width(), @columns),
  }
}
