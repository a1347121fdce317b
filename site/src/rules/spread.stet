// A spread says which kind of creature is on each tile, row by row. A puzzle's target is one.
import ./chart { Kind }
import ./floor { Floor }
import ./grid { Tile }

pub type Spread = List<List<Kind>>

pub fn of(floor: Floor) -> Spread {
  List.filled_by(
    floor.height(),
    row => List.filled_by(floor.width(), column => chart.kind_at(floor, Tile { row, column })),
  )
}

pub fn matches(floor: Floor, target: Spread) -> Bool {
  claim result
    == (target.size == floor.height() and every row in 0..target.size {
      target[row].size == floor.width() and every column in 0..target[row].size {
        target[row][column] == chart.kind_at(floor, Tile { row, column })
      }
    })

  of(floor) == target
}

pub fn is_all_fish(kinds: Spread) -> Bool { kinds.all(row => row.all(kind => kind == :fish)) }

// Reads a word for each row, with each kind's letter, as in "BBc cFF".
pub fn parse(letters: Str) -> Spread? {
  var rows: Spread = []
  for word in letters.words() {
    var kinds = List<Kind>()
    for letter in word.chars {
      kinds.push(try Kind.all.first_where(kind => kind.letter == "{letter}"))
    }

    rows.push(kinds)
  }

  rows
}

// Counts the tiles that have the same kind in two spreads of one size.
pub fn agreement(actual: Spread, target: Spread) -> Int {
  var count = 0
  for row, kinds in target {
    for column, kind in kinds {
      if actual[row][column] == kind { count += 1 }
    }
  }

  count
}
