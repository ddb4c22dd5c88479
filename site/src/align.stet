// Lines up a reply with a call, in order. Notes and breaks are paired in one pass, since the choice
// of notes decides which breaks can land.
must not panic

import ./marking {
  aligns_breaks, aligns_notes, all_points, is_best_for_breaks, is_best_for_notes, marks_for, points,
}
import ./phrase { Note, Phrase }
import ./scale

part proofs/align

// A note this close to the call's is perfectly in tune.
const leeway = 20

// An item of the call and an item of the reply, by their positions.
pub data Pair { call: Size, reply: Size }
pub Pair is Ordered

pub data Alignment { points: Int = 0, notes: List<Pair> = [], breaks: List<Pair> = [] }

// A place in a phrase, by how many of its notes and its breaks have gone by.
data Place { notes: Size = 0, breaks: Size = 0 }

// Both sides only ever move forward, so nothing is used twice.
pub spec fn is_in_order(pairs: [Pair]) -> Bool {
  every later in 0..pairs.size {
    every earlier in 0..later {
      pairs[earlier].call < pairs[later].call and pairs[earlier].reply < pairs[later].reply
    }
  }
}

// Where the two first differ, `pairs` has the earlier item of the call, or else of the reply.
pub spec fn is_earlier(pairs: [Pair], other: [Pair]) -> Bool {
  any at in 0..min(pairs.size, other.size) { is_earlier_at(pairs, other, at) }
}

spec fn is_earlier_at(pairs: [Pair], other: [Pair], at: Int) -> Bool {
  0 <= at < min(pairs.size, other.size)
    and pairs[..at] == other[..at]
    and (pairs[at].call < other[at].call
      or (pairs[at].call == other[at].call and pairs[at].reply < other[at].reply))
}

// Full marks within the leeway, falling to nothing at the next tone of the scale.
pub fn tuning(wanted: Note, sung: Note) -> Int {
  claim result == marks_for(wanted, sung)

  off = (sung.pitch - wanted.pitch).abs()
  ((scale.step - off) * 100 / (scale.step - leeway)).clamp(0, 100)
}

// Even a wrong note is worth a little, since it marks the place of the note that it stands for.
fn note_worth(wanted: Note, sung: Note) -> Int {
  1 + tuning(wanted, sung) + if wanted.register == sung.register { 20 } else { 0 }
}

// The most points win, then the most cracks, then the earliest notes, and then the earliest cracks.
fn Alignment.beats(self, other: Alignment) -> Bool {
  if @points != other.points { return @points > other.points }
  if @breaks.size != other.breaks.size { return @breaks.size > other.breaks.size }
  if @notes != other.notes { @notes < other.notes } else { @breaks < other.breaks }
}

fn is_break_next(phrase: Phrase, place: Place) -> Bool {
  phrase.breaks.get(place.breaks) is some(next) and next.notes_before <= place.notes
}

fn after(phrase: Phrase, place: Place) -> Place {
  proved require is_before_end(phrase, place)

  if is_break_next(phrase, place) {
    Place { ..place, breaks: place.breaks + 1 }
  } else {
    Place { ..place, notes: place.notes + 1 }
  }
}

// The place before each note and each break, in the order that they were sung.
fn places_in(phrase: Phrase) -> List<Place> {
  claim are_places(phrase, result)

  var places = List<Place>()
  var place = Place {}
  for index in 0..phrase.notes.size + phrase.breaks.size {
    invariant places.size == index and is_place_at(phrase, place, index)
    invariant (places.first() else place) == Place {}
    invariant every i in 0..index {
      is_before_end(phrase, places[i])
        and (places.get(i + 1) else place) == after(phrase, places[i])
    }

    places.push(place)
    place = after(phrase, place)
  }

  places
}

// Pairs the items at these two places, ahead of the `rest`, if they can be paired.
fn paired(call: Phrase, reply: Phrase, at: Place, sung_at: Place, rest: Alignment) -> Alignment? {
  proved require is_before_end(call, at) and is_before_end(reply, sung_at)
  proved require fits(call, reply, after(call, at), after(reply, sung_at), rest)
  claim is_pairing(call, reply, at, sung_at, rest, result)

  if is_break_next(call, at) != is_break_next(reply, sung_at) { return none }
  if is_break_next(call, at) {
    if call.breaks[at.breaks].into != reply.breaks[sung_at.breaks].into { return none }
    Alignment { ..rest, breaks: [Pair { call: at.breaks, reply: sung_at.breaks }] + rest.breaks }
  } else {
    Alignment {
      points: note_worth(call.notes[at.notes], reply.notes[sung_at.notes]) + rest.points,
      notes: [Pair { call: at.notes, reply: sung_at.notes }] + rest.notes,
      breaks: rest.breaks,
    }
  }
}

// For each place in the reply, the best alignment from there and from `at` in the call. `below` has
// the same for the call's next place. Most are shared with a neighbor, which is why they're Frozen.
fn best_row(
  call: Phrase,
  reply: Phrase,
  at: Place,
  columns: [Place],
  below: [Frozen<Alignment>],
) -> List<Frozen<Alignment>> {
  proved require is_before_end(call, at) and are_places(reply, columns)
  proved require are_best(call, reply, after(call, at), columns, below, 0)
  claim are_best(call, reply, at, columns, result, 0)

  proof nothing_is_best_at_an_end(call, reply)
  var row = List.filled(below.size, Frozen.of(Alignment {}))
  for column, sung_at in reverse columns {
    invariant are_best(call, reply, at, columns, row, column)

    // It leaves out the next item of the call, or that of the reply, or else it pairs the two.
    (down, along, rest) = (below[column], row[column + 1], below[column + 1])
    var best = if along.beats(down) { along } else { down }
    both = paired(call, reply, at, sung_at, rest)
    if both is some(way) and way.beats(best) { best = Frozen.of(way) }
    proof best_of_three(call, reply, at, sung_at, down, along, rest, both, best)
    row[column] = best
  }

  row
}

pub fn align(call: Phrase, reply: Phrase) -> Alignment {
  claim is_best_for_notes(call, reply, result.notes, result.breaks.size)
  claim is_best_for_breaks(call.breaks, reply.breaks, result.notes, result.breaks)
  claim result.notes.size <= min(call.notes.size, reply.notes.size)
  claim result.breaks.size <= min(call.breaks.size, reply.breaks.size)

  (rows, columns) = (places_in(call), places_in(reply))
  proof nothing_is_best_at_an_end(call, reply)
  var best = List.filled(columns.size + 1, Frozen.of(Alignment {}))
  for row, at in reverse rows {
    invariant are_best(call, reply, place_at(call, rows, row), columns, best, 0)

    best = best_row(call, reply, at, columns, best)
  }

  proof best_from_the_start(call, reply, best[0])
  best[0].value
}
