type Side = Int where 0 <= it <= 5

fn pairs_of(take rows: List<List<u8>>) -> List<(Size, Size)> {
  columns = rows[0].size
  align(Worths { rows, columns }).map(pair => (pair.call, pair.reply))
}

test "one item of the reply can't answer two of the call, nor two answer one" {
  expect pairs_of([[5], [5]]) == [(0, 0)]
  expect pairs_of([[5, 5]]) == [(0, 0)]
}

test "of two pairs that cross, the better one is kept" {
  expect pairs_of([[0, 3], [9, 0]]) == [(1, 0)]
}

test "two fair pairs beat one good one" { expect pairs_of([[5, 9], [0, 5]]) == [(0, 0), (1, 1)] }

test "of pairings that tie, the one with the earlier items is taken" {
  expect pairs_of([[0, 5], [5, 0]]) == [(0, 1)]
  expect pairs_of([[5, 5, 5], [5, 5, 5]]) == [(0, 0), (1, 1)]
}

test "that holds after an item of the call which nothing answers, too" {
  expect pairs_of([[0, 0], [5, 5]]) == [(1, 0)]
}

// Tries every way of pairing the items from here on.
fn most_by_search(worths: Worths, call: Int, reply: Int) -> Int {
  var most = 0
  for row in call..worths.rows.size {
    for column in reply..worths.columns {
      most = max(most, worths.rows[row][column] + most_by_search(worths, row + 1, column + 1))
    }
  }

  most
}

test "no other pairing is worth more" (height: Side, columns: Side, cells: [u8; 25]) {
  rows = List.filled_by(height, row => List.filled_by(columns, at => cells[row * 5 + at] % 4))
  worths = Worths { rows, columns }
  total = align(worths).sum(pair => Int(worths.rows[pair.call][pair.reply]))
  expect total == most_by_search(worths, 0, 0)
}
