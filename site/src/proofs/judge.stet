// Why the judge's alignments are the ones that marking.stet asks for.
part of judge

spec fn has_note_worths(worths: Worths, call: [Note], reply: [Note]) -> Bool {
  every pair: Pair {
    worth_at(worths, pair.call, pair.reply) == points(call, reply, pair)
  }
}

proof fn totals_are_points(worths: Worths, call: [Note], reply: [Note]) {
  require has_note_worths(worths, call, reply)
  claim every pairs: List<Pair> {
    total(worths, pairs) == all_points(call, reply, pairs)
      and is_pairing(worths, pairs) == aligns_notes(call, reply, pairs)
  } by {
    sum_same(
      pairs,
      pair => worth_at(worths, pair.call, pair.reply),
      pair => points(call, reply, pair),
    )
  }
}

spec fn has_break_worths(
  worths: Worths,
  call: [Break],
  reply: [Break],
  note_pairs: [Pair],
) -> Bool {
  every pair: Pair {
    worth_at(worths, pair.call, pair.reply)
      == if pair.call < call.size
          and pair.reply < reply.size
          and lands(call[pair.call], reply[pair.reply], note_pairs) {
            1
          } else {
            0
          }
  }
}

proof fn totals_are_counts(worths: Worths, call: [Break], reply: [Break], note_pairs: [Pair]) {
  require has_break_worths(worths, call, reply, note_pairs)
  claim every pairs: List<Pair> {
    is_pairing(worths, pairs) == aligns_breaks(call, reply, note_pairs, pairs)
  }

  claim every pairs: List<Pair> {
    if is_pairing(worths, pairs) { total(worths, pairs) == pairs.size }
  }
}
