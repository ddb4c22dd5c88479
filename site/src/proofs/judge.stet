// What the best alignment comes to, for a reply that's empty or perfect.
part of judge

// Each item is paired with the one in its own place.
spec fn in_step(count: Int) -> List<Pair> {
  require 0 <= count <= 1 << 56
  claim result.size == count
    and every i in 0..count { result[i].call == i and result[i].reply == i }

  if count == 0 {
    []
  } else {
    in_step(count - 1) + [Pair { call: count - 1, reply: count - 1 }]
  }
}

// There's only one way to pair everything in order.
proof fn all_paired_is_in_step(pairs: [Pair], count: Size) {
  require is_in_order(pairs) and every pair in pairs { pair.call < count and pair.reply < count }
  claim if pairs.size == count {
    every i in 0..count { pairs[i].call == i and pairs[i].reply == i }
  }

  prove every i in 0..pairs.size { pairs[i].call >= i and pairs[i].reply >= i }
  prove every i in 0..pairs.size {
    pairs[pairs.size - 1 - i].call < count - i and pairs[pairs.size - 1 - i].reply < count - i
  }
}

proof fn something_is_paired(call: Phrase, reply: Phrase, pairs: List<Pair>, landed: Size) {
  require is_best_for_notes(call, reply, pairs, landed)
  claim pairs.is_empty() == (call.notes.is_empty() or reply.notes.is_empty())

  if not call.notes.is_empty() and not reply.notes.is_empty() {
    prove aligns_notes(call.notes, reply.notes, in_step(1))
  }
}

proof fn the_tune_is_all_paired(call: Phrase, reply: Phrase, pairs: List<Pair>, landed: Size) {
  require is_best_for_notes(call, reply, pairs, landed) and pairs.size <= call.notes.size

  spec (wanted, sung) = (call.notes, reply.notes)
  claim if is_the_tune(wanted, sung) and has_the_registers(wanted, sung) {
    pairs.size == wanted.size
  }

  if is_the_tune(wanted, sung) and has_the_registers(wanted, sung) {
    prove aligns_notes(wanted, sung, in_step(wanted.size))
    prove all_points(wanted, sung, in_step(wanted.size)) == 121 * wanted.size

    // No pair has more than 121 points, so fewer pairs couldn't match that.
    prove all_points(wanted, sung, pairs) <= 121 * pairs.size
  }
}

proof fn the_same_breaks_all_land(
  call: List<Break>,
  reply: List<Break>,
  note_pairs: [Pair],
  pairs: List<Pair>,
) {
  require is_best_for_breaks(call, reply, note_pairs, pairs)
  claim if reply == call and every pair in note_pairs { pair.call == pair.reply } {
    pairs.size >= call.size
  }

  if reply == call and every pair in note_pairs { pair.call == pair.reply } {
    prove aligns_breaks(call, reply, note_pairs, in_step(call.size))
  }
}

proof fn only_the_same_break_lands(wanted: Break, sung: Break, note_pairs: [Pair]) {
  require every i in 0..note_pairs.size { note_pairs[i].call == i and note_pairs[i].reply == i }
  require max(wanted.notes_before, sung.notes_before) <= note_pairs.size
  require lands(wanted, sung, note_pairs)
  claim sung == wanted

  between = min(wanted.notes_before, sung.notes_before)
  if between < note_pairs.size { prove note_pairs[between].call == between }
}

proof fn only_the_same_breaks_all_land(
  call: Phrase,
  reply: Phrase,
  note_pairs: [Pair],
  pairs: [Pair],
) {
  require aligns_notes(call.notes, reply.notes, note_pairs)
  require aligns_breaks(call.breaks, reply.breaks, note_pairs, pairs)

  spec applies = note_pairs.size == call.notes.size == reply.notes.size
    and pairs.size == call.breaks.size == reply.breaks.size
  claim if applies { reply.breaks == call.breaks }

  if applies {
    all_paired_is_in_step(note_pairs, call.notes.size)
    all_paired_is_in_step(pairs, call.breaks.size)
    prove every i in 0..pairs.size { reply.breaks[i] == call.breaks[i] } by {
      only_the_same_break_lands(call.breaks[i], reply.breaks[i], note_pairs)
    }
  }
}

// Each pair has a note of the call to itself, so no tone is counted twice.
proof fn paired_tones_were_sung(call: [Note], reply: [Note], pairs: [Pair]) {
  require aligns_notes(call, reply, pairs)
  decreases pairs.size
  claim pairs.count(pair => is_same_tone_at(call, reply, pair))
    <= call.count(wanted => reply.any(sung => is_same_tone(wanted, sung)))

  if pairs.last() is some(last) {
    (earlier, before) = (pairs[..pairs.size - 1], call[..last.call])
    paired_tones_were_sung(before, reply, earlier)
  }
}
