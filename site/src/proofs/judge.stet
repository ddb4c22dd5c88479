// Why the judge's alignments are the ones that marking.stet asks for.
part of judge

spec fn has_note_worths(worths: Worths, call: [Note], reply: [Note]) -> Bool {
  every pair: Pair {
    worth_at(worths, pair.call, pair.reply) == points(call, reply, pair)
  }
}

proof fn totals_are_points(worths: Worths, call: [Note], reply: [Note]) {
  require has_note_worths(worths, call, reply)
  claim every pairs: List<Pair> {
    total(worths, pairs) == all_points(call, reply, pairs)
      and is_pairing(worths, pairs) == aligns_notes(call, reply, pairs)
  }
}

spec fn has_break_worths(
  worths: Worths,
  call: [Break],
  reply: [Break],
  note_pairs: [Pair],
) -> Bool {
  every pair: Pair {
    worth_at(worths, pair.call, pair.reply)
      == if pair.call < call.size
          and pair.reply < reply.size
          and lands(call[pair.call], reply[pair.reply], note_pairs) {
            1
          } else {
            0
          }
  }
}

proof fn totals_are_counts(worths: Worths, call: [Break], reply: [Break], note_pairs: [Pair]) {
  require has_break_worths(worths, call, reply, note_pairs)
  claim every pairs: List<Pair> {
    is_pairing(worths, pairs) == aligns_breaks(call, reply, note_pairs, pairs)
  }

  claim every pairs: List<Pair> {
    if is_pairing(worths, pairs) { total(worths, pairs) == pairs.size }
  }
}

// Each item is paired with the one in its own place.
spec fn in_step(count: Int) -> List<Pair> {
  require 0 <= count <= 1 << 56
  claim result.size == count
    and every i in 0..count { result[i].call == i and result[i].reply == i }

  if count == 0 {
    []
  } else {
    in_step(count - 1) + [Pair { call: count - 1, reply: count - 1 }]
  }
}

// There's only one way to pair everything in order.
proof fn all_paired_is_in_step(pairs: [Pair], count: Size) {
  require is_in_order(pairs) and every pair in pairs { pair.call < count and pair.reply < count }
  claim if pairs.size == count {
    every i in 0..count { pairs[i].call == i and pairs[i].reply == i }
  }

  prove every i in 0..pairs.size { pairs[i].call >= i and pairs[i].reply >= i }
  prove every i in 0..pairs.size {
    pairs[pairs.size - 1 - i].call < count - i and pairs[pairs.size - 1 - i].reply < count - i
  }
}

proof fn something_is_paired(call: [Note], reply: [Note], pairs: List<Pair>) {
  require is_best_for_notes(call, reply, pairs)
  claim pairs.is_empty() == (call.is_empty() or reply.is_empty())

  if not call.is_empty() and not reply.is_empty() { prove aligns_notes(call, reply, in_step(1)) }
}

proof fn the_tune_is_all_paired(call: List<Note>, reply: List<Note>, pairs: List<Pair>) {
  require is_best_for_notes(call, reply, pairs) and pairs.size <= call.size
  claim if is_the_tune(call, reply) and has_the_registers(call, reply) { pairs.size == call.size }

  if is_the_tune(call, reply) and has_the_registers(call, reply) {
    prove aligns_notes(call, reply, in_step(call.size))
    prove all_points(call, reply, in_step(call.size)) == 121 * call.size

    // No pair has more than 121 points, so fewer pairs couldn't match that.
    prove all_points(call, reply, pairs) <= 121 * pairs.size
  }
}

proof fn the_same_breaks_all_land(
  call: List<Break>,
  reply: List<Break>,
  note_pairs: [Pair],
  pairs: List<Pair>,
) {
  require is_best_for_breaks(call, reply, note_pairs, pairs)
  claim if reply == call and every pair in note_pairs { pair.call == pair.reply } {
    pairs.size >= call.size
  }

  if reply == call and every pair in note_pairs { pair.call == pair.reply } {
    prove aligns_breaks(call, reply, note_pairs, in_step(call.size))
  }
}

proof fn only_the_same_break_lands(wanted: Break, sung: Break, note_pairs: [Pair]) {
  require every i in 0..note_pairs.size { note_pairs[i].call == i and note_pairs[i].reply == i }
  require max(wanted.notes_before, sung.notes_before) <= note_pairs.size
  require lands(wanted, sung, note_pairs)
  claim sung == wanted

  between = min(wanted.notes_before, sung.notes_before)
  if between < note_pairs.size { prove note_pairs[between].call == between }
}

proof fn only_the_same_breaks_all_land(
  call: Phrase,
  reply: Phrase,
  note_pairs: [Pair],
  pairs: [Pair],
) {
  require aligns_notes(call.notes, reply.notes, note_pairs)
  require aligns_breaks(call.breaks, reply.breaks, note_pairs, pairs)

  spec applies = note_pairs.size == call.notes.size == reply.notes.size
    and pairs.size == call.breaks.size == reply.breaks.size
    and has_breaks_among_notes(call)
    and has_breaks_among_notes(reply)
  claim if applies { reply.breaks == call.breaks }

  if applies {
    all_paired_is_in_step(note_pairs, call.notes.size)
    all_paired_is_in_step(pairs, call.breaks.size)
    prove every i in 0..pairs.size { reply.breaks[i] == call.breaks[i] } by {
      only_the_same_break_lands(call.breaks[i], reply.breaks[i], note_pairs)
    }
  }
}
