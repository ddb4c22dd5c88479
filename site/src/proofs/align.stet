// Why `align` finds the best alignment, and the earliest of those that tie.
part of align

spec fn is_place(phrase: Phrase, place: Place) -> Bool {
  place.notes <= phrase.notes.size and place.breaks <= phrase.breaks.size
}

// The place that has this many items before it.
spec fn is_place_at(phrase: Phrase, place: Place, index: Int) -> Bool {
  is_place(phrase, place) and place.notes + place.breaks == index
}

spec fn is_before_end(phrase: Phrase, place: Place) -> Bool {
  is_place(phrase, place) and place != end_of(phrase)
}

spec fn end_of(phrase: Phrase) -> Place {
  Place { notes: phrase.notes.size, breaks: phrase.breaks.size }
}

// The end comes after the last of the places that are listed.
spec fn place_at(phrase: Phrase, places: [Place], index: Int) -> Place {
  places.get(index) else end_of(phrase)
}

spec fn are_places(phrase: Phrase, places: [Place]) -> Bool {
  place_at(phrase, places, 0) == Place {} and every i in 0..places.size {
    is_before_end(phrase, places[i]) and place_at(phrase, places, i + 1) == after(phrase, places[i])
  }
}

spec fn starts_from(pairs: [Pair], call: Int, reply: Int) -> Bool {
  every pair in pairs { pair.call >= call and pair.reply >= reply }
}

// It's an alignment, and pairs nothing from before these places.
spec fn fits(call: Phrase, reply: Phrase, at: Place, sung_at: Place, way: Alignment) -> Bool {
  aligns_notes(call.notes, reply.notes, way.notes)
    and aligns_breaks(call.breaks, reply.breaks, way.notes, way.breaks)
    and way.points == all_points(call.notes, reply.notes, way.notes)
    and starts_from(way.notes, at.notes, sung_at.notes)
    and starts_from(way.breaks, at.breaks, sung_at.breaks)
}

spec fn is_best_from(
  call: Phrase,
  reply: Phrase,
  at: Place,
  sung_at: Place,
  best: Alignment,
) -> Bool {
  fits(call, reply, at, sung_at, best) and every other: Alignment {
    if fits(call, reply, at, sung_at, other) { not other.beats(best) }
  }
}

// From column `from` on, each is the best alignment from `at` and its own place in the reply.
spec fn are_best(
  call: Phrase,
  reply: Phrase,
  at: Place,
  columns: [Place],
  row: [Frozen<Alignment>],
  from: Size,
) -> Bool {
  row.size == columns.size + 1 and every column in from..row.size {
    is_best_from(call, reply, at, place_at(reply, columns, column), row[column].value)
  }
}

proof fn each_is_used_once(pairs: [Pair]) {
  require is_in_order(pairs)
  claim every i in 0..pairs.size { pairs[i].call >= i and pairs[i].reply >= i }
}

proof fn points_are_bounded(call: Phrase, reply: Phrase, pairs: [Pair]) {
  require aligns_notes(call.notes, reply.notes, pairs)
  claim pairs.size <= all_points(call.notes, reply.notes, pairs) <= 121 * pairs.size
  claim pairs.size <= min(call.notes.size, reply.notes.size)

  each_is_used_once(pairs)
}

spec fn can_pair(call: Phrase, reply: Phrase, at: Place, sung_at: Place) -> Bool {
  is_break_next(call, at) == is_break_next(reply, sung_at)
    and if is_break_next(call, at) {
      call.breaks.get(at.breaks)?.into == reply.breaks.get(sung_at.breaks)?.into
    }
}

spec fn is_paired(
  call: Phrase,
  reply: Phrase,
  at: Place,
  sung_at: Place,
  rest: Alignment,
  both: Alignment,
) -> Bool {
  notes = Pair { call: at.notes, reply: sung_at.notes }
  can_pair(call, reply, at, sung_at)
    and if is_break_next(call, at) {
      both.points == rest.points
        and both.notes == rest.notes
        and both.breaks == [Pair { call: at.breaks, reply: sung_at.breaks }] + rest.breaks
    } else {
      both.points == points(call.notes, reply.notes, notes) + rest.points
        and both.notes == [notes] + rest.notes
        and both.breaks == rest.breaks
    }
}

// What `paired` gives.
spec fn is_pairing(
  call: Phrase,
  reply: Phrase,
  at: Place,
  sung_at: Place,
  rest: Alignment,
  both: Alignment?,
) -> Bool {
  if both is some(way) {
    is_paired(call, reply, at, sung_at, rest, way)
  } else {
    not can_pair(call, reply, at, sung_at)
  }
}

// An alignment that uses the next item of each side pairs them with each other, since nothing
// crosses.
proof fn uses_both(call: Phrase, reply: Phrase, at: Place, sung_at: Place, way: Alignment) {
  require is_before_end(call, at) and is_before_end(reply, sung_at)
  require fits(call, reply, at, sung_at, way)
  require not fits(call, reply, after(call, at), sung_at, way)
  require not fits(call, reply, at, after(reply, sung_at), way)
  claim can_pair(call, reply, at, sung_at)
  claim if is_break_next(call, at) {
    way.breaks.first() == Pair { call: at.breaks, reply: sung_at.breaks }
  } else {
    way.notes.first() == Pair { call: at.notes, reply: sung_at.notes }
  }
}

// So an alignment either leaves one of them out, or is no better than pairing them ahead of the
// best rest.
proof fn pairing_is_best(
  call: Phrase,
  reply: Phrase,
  at: Place,
  sung_at: Place,
  rest: Alignment,
  both: Alignment?,
  way: Alignment,
) {
  require is_before_end(call, at) and is_before_end(reply, sung_at)
  require is_best_from(call, reply, after(call, at), after(reply, sung_at), rest)
  require is_pairing(call, reply, at, sung_at, rest, both)
  require fits(call, reply, at, sung_at, way)
  claim fits(call, reply, after(call, at), sung_at, way)
    or fits(call, reply, at, after(reply, sung_at), way)
    or (both is some(best) and not way.beats(best))

  if not fits(call, reply, after(call, at), sung_at, way)
      and not fits(call, reply, at, after(reply, sung_at), way) {
    uses_both(call, reply, at, sung_at, way)
    if is_break_next(call, at) {
      tail = Alignment { ..way, breaks: way.breaks[1..] }
      prove fits(call, reply, after(call, at), after(reply, sung_at), tail)
      prove not tail.beats(rest)
    } else {
      points_are_bounded(call, reply, way.notes)
      tail = Alignment {
        ..way,
        points: way.points - points(call.notes, reply.notes, way.notes[0]),
        notes: way.notes[1..],
      }

      prove fits(call, reply, after(call, at), after(reply, sung_at), tail)
      prove not tail.beats(rest)
    }
  }
}

proof fn beating_is_an_order(a: Alignment, b: Alignment, c: Alignment) {
  claim if not a.beats(b) and not b.beats(c) { not a.beats(c) }
}

// The step that `best_row` takes for each place in the reply.
proof fn best_of_three(
  call: Phrase,
  reply: Phrase,
  at: Place,
  sung_at: Place,
  down: Alignment,
  along: Alignment,
  rest: Alignment,
  both: Alignment?,
  best: Alignment,
) {
  require is_before_end(call, at) and is_before_end(reply, sung_at)
  require is_best_from(call, reply, after(call, at), sung_at, down)
  require is_best_from(call, reply, at, after(reply, sung_at), along)
  require is_best_from(call, reply, after(call, at), after(reply, sung_at), rest)
  require is_pairing(call, reply, at, sung_at, rest, both)
  require best == down or best == along or both == best
  require not down.beats(best)
    and not along.beats(best)
    and if both is some(way) { not way.beats(best) }
  claim is_best_from(call, reply, at, sung_at, best)

  prove every other: Alignment {
    if fits(call, reply, at, sung_at, other) { not other.beats(best) }
  } by {
    pairing_is_best(call, reply, at, sung_at, rest, both, other)

    // It left out the call's item, and is no better than `down`.
    beating_is_an_order(other, down, best)

    // Or it left out the reply's.
    beating_is_an_order(other, along, best)

    // Or it paired the two.
    beating_is_an_order(other, both else best, best)
  }
}

proof fn nothing_is_best_at_an_end(call: Phrase, reply: Phrase) {
  claim every place: Place { is_best_from(call, reply, end_of(call), place, Alignment {}) }
  claim every place: Place {
    is_best_from(call, reply, place, end_of(reply), Alignment {})
  }
}

// The rest puts `beats` into the words of marking.stet.
proof fn less_is_earlier(pairs: List<Pair>, other: List<Pair>) {
  require pairs < other
  claim is_earlier(pairs, other) or (pairs.size < other.size and other[..pairs.size] == pairs)
}

proof fn outranks(
  call: Phrase,
  reply: Phrase,
  best: Alignment,
  notes: List<Pair>,
  breaks: List<Pair>,
) {
  require is_best_from(call, reply, Place {}, Place {}, best)
  require aligns_notes(call.notes, reply.notes, notes)
    and aligns_breaks(call.breaks, reply.breaks, notes, breaks)
  claim all_points(call.notes, reply.notes, notes) <= best.points
  claim if all_points(call.notes, reply.notes, notes) == best.points {
    breaks.size < best.breaks.size
      or (breaks.size == best.breaks.size
        and if notes == best.notes {
          breaks == best.breaks or is_earlier(best.breaks, breaks)
        } else {
          is_earlier(best.notes, notes)
        })
  }

  points_are_bounded(call, reply, notes)
  other = Alignment { points: all_points(call.notes, reply.notes, notes), notes, breaks }
  prove fits(call, reply, Place {}, Place {}, other)
  prove not other.beats(best)
  if best.breaks < breaks { less_is_earlier(best.breaks, breaks) }
  if best.notes < notes {
    less_is_earlier(best.notes, notes)

    // Notes that went on from the best ones would have more points.
    if not is_earlier(best.notes, notes) {
      prove notes == best.notes + notes[best.notes.size..]
      points_are_bounded(call, reply, notes[best.notes.size..])
    }
  }
}

proof fn best_from_the_start(call: Phrase, reply: Phrase, best: Alignment) {
  require is_best_from(call, reply, Place {}, Place {}, best)
  claim is_best_for_notes(call, reply, best.notes, best.breaks.size)
  claim is_best_for_breaks(call.breaks, reply.breaks, best.notes, best.breaks)
  claim best.notes.size <= min(call.notes.size, reply.notes.size)
  claim best.breaks.size <= min(call.breaks.size, reply.breaks.size)

  points_are_bounded(call, reply, best.notes)
  each_is_used_once(best.breaks)

  prove every notes: List<Pair> {
    if aligns_notes(call.notes, reply.notes, notes) {
      all_points(call.notes, reply.notes, notes) <= best.points
    }
  } by {
    outranks(call, reply, best, notes, [])
  }

  prove every notes: List<Pair> {
    if aligns_notes(call.notes, reply.notes, notes)
        and notes != best.notes
        and all_points(call.notes, reply.notes, notes) == best.points {
      every breaks: List<Pair> {
        if aligns_breaks(call.breaks, reply.breaks, notes, breaks) {
          breaks.size < best.breaks.size
            or (breaks.size == best.breaks.size and is_earlier(best.notes, notes))
        }
      }
    }
  } by {
    prove every breaks: List<Pair> {
      if aligns_breaks(call.breaks, reply.breaks, notes, breaks) {
        breaks.size < best.breaks.size
          or (breaks.size == best.breaks.size and is_earlier(best.notes, notes))
      }
    } by {
      outranks(call, reply, best, notes, breaks)
    }
  }

  prove every breaks: List<Pair> {
    if aligns_breaks(call.breaks, reply.breaks, best.notes, breaks) and breaks != best.breaks {
      breaks.size < best.breaks.size
        or (breaks.size == best.breaks.size and is_earlier(best.breaks, breaks))
    }
  } by {
    outranks(call, reply, best, best.notes, breaks)
  }
}
