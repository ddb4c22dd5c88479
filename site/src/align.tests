import ./helpers { written }

type Side = Int where 0 <= it <= 5

fn notes_of(call: Str, reply: Str) -> List<(Size, Size)> {
  align(written(call), written(reply)).notes.map(pair => (pair.call, pair.reply))
}

test "one item of the reply can't answer two of the call, nor two answer one" {
  expect notes_of("300 300", "300") == [(0, 0)]
  expect notes_of("300", "300 300") == [(0, 0)]
}

test "of two pairs that cross, the better one is kept" {
  expect notes_of("300 700", "700 340") == [(1, 0)]
}

test "two fair pairs beat one good one" {
  expect notes_of("300 350", "250 300") == [(0, 0), (1, 1)]
}

test "of pairings that tie, the one with the earlier items is taken" {
  expect notes_of("300 700", "700 300") == [(0, 1)]
  expect notes_of("300 300", "300 300 300") == [(0, 0), (1, 1)]
}

test "that holds after an item of the call which nothing answers, too" {
  expect align(written("^ v"), written("v v")).breaks == [Pair { call: 1, reply: 0 }]
}

// Tries every way of pairing the notes.
fn most_by_search(call: [Note], reply: [Note]) -> Int {
  var most = 0
  for row, wanted in call {
    for column, sung in reply {
      rest = most_by_search(call[row + 1..], reply[column + 1..])
      most = max(most, note_worth(wanted, sung) + rest)
    }
  }

  most
}

test "no other pairing is worth more" (height: Side, columns: Side, notes: [Note; 10]) {
  var call = Phrase(), reply = Phrase()
  for note in notes[..height] { call.add_note(note) }
  for note in notes[5..5 + columns] { reply.add_note(note) }
  pairs = align(call, reply).notes
  total = pairs.sum(pair => note_worth(call.notes[pair.call], reply.notes[pair.reply]))
  expect total == most_by_search(call.notes, reply.notes)
}
