// Lines up a reply with a call, in order. The judge uses it for notes and again for breaks.
must not panic

part proofs/align

// An item of the call and an item of the reply, by their positions.
pub data Pair { call: Size, reply: Size }

// What it's worth to pair each item of the call (a row) with each item of the reply (a column).
// Two that are worth 0 may not be paired.
pub data Worths { rows: List<List<u8>>, columns: Size } where rows.all(row => row.size == columns)

// Both sides only ever move forward, so nothing is used twice.
pub spec fn is_in_order(pairs: [Pair]) -> Bool {
  every later in 0..pairs.size {
    every earlier in 0..later {
      pairs[earlier].call < pairs[later].call and pairs[earlier].reply < pairs[later].reply
    }
  }
}

pub spec fn worth_at(worths: Worths, call: Int, reply: Int) -> Int {
  if 0 <= call < worths.rows.size and 0 <= reply < worths.columns {
    worths.rows[call][reply]
  } else {
    0
  }
}

pub spec fn is_pairing(worths: Worths, pairs: [Pair]) -> Bool {
  is_in_order(pairs) and every pair in pairs { worth_at(worths, pair.call, pair.reply) > 0 }
}

pub spec fn total(worths: Worths, pairs: [Pair]) -> Int {
  pairs.sum(pair => worth_at(worths, pair.call, pair.reply))
}

// Where the two first differ, `pairs` has the earlier item of the call, or else of the reply.
pub spec fn is_earlier(pairs: [Pair], other: [Pair]) -> Bool {
  any at in 0..min(pairs.size, other.size) { is_earlier_at(pairs, other, at) }
}

spec fn is_earlier_at(pairs: [Pair], other: [Pair], at: Int) -> Bool {
  0 <= at < min(pairs.size, other.size)
    and pairs[..at] == other[..at]
    and (pairs[at].call < other[at].call
      or (pairs[at].call == other[at].call and pairs[at].reply < other[at].reply))
}

pub fn align(worths: Worths) -> List<Pair> {
  // No other pairing is worth more in all. Of those that tie, this one pairs the earliest items.
  claim every other: List<Pair> {
    if is_pairing(worths, other) { total(worths, other) <= total(worths, result) }
  }

  claim every other: List<Pair> {
    if is_pairing(worths, other) and total(worths, other) == total(worths, result) {
      other == result or is_earlier(result, other)
    }
  }

  claim is_in_order(result)
  claim result.size <= worths.rows.size and result.size <= worths.columns
  claim every pair in result {
    pair.call < worths.rows.size
      and pair.reply < worths.columns
      and worths.rows[pair.call][pair.reply] > 0
  }

  best = best_totals(worths)
  var pairs = List<Pair>()
  var unused: Size = 0
  for call in 0..worths.rows.size {
    invariant is_best_so_far(worths, pairs, call, unused)

    answer = first_answer(worths, best, call, unused)
    proof stays_best(worths, pairs, call, unused, answer else worths.columns)
    reply = answer else continue
    pairs.push(Pair { call, reply })
    unused = reply + 1
  }

  proof none_at_all_is_worth_more(worths)
  pairs
}

// The first item of the reply, from `unused` on, that can answer this one of the call with no loss.
fn first_answer(worths: Worths, best: [List<Int>], call: Size, unused: Size) -> Size? {
  proved require are_totals(worths, best) and call < worths.rows.size and unused <= worths.columns
  claim is_first_answer(worths, call, unused, result else worths.columns)
    and result != worths.columns

  for reply in unused..worths.columns {
    worth = worths.rows[call][reply]
    if worth > 0 and worth + best[call + 1][reply + 1] == best[call][unused] { return reply }
  }

  none
}

// For each place in the call and in the reply, the most that the items from there on can be worth.
fn best_totals(worths: Worths) -> List<List<Int>> {
  claim are_totals(worths, result)

  var best = List.filled(worths.rows.size + 1, List.filled(worths.columns + 1, 0))
  for call in reverse 0..worths.rows.size {
    for reply in reverse 0..worths.columns {
      invariant every row in 0..best.size {
        has_totals(
          worths,
          best[row],
          row,
          if row > call { 0 } else if row == call { reply } else { worths.columns },
        )
      }

      paired = worths.rows[call][reply] + best[call + 1][reply + 1]
      best[call][reply] = max(paired, max(best[call + 1][reply], best[call][reply + 1]))
    }
  }

  best
}
