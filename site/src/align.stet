// Lines up a reply with a call, in order. The judge uses it for notes and again for breaks.

// An item of the call and an item of the reply, by their positions.
pub data Pair { call: Size, reply: Size }

// What it's worth to pair each item of the call (a row) with each item of the reply (a column).
// Two that are worth 0 may not be paired.
pub data Worths { rows: List<List<u8>>, columns: Size } where rows.all(row => row.size == columns)

// Both sides only ever move forward, so nothing is used twice.
pub spec fn is_in_order(pairs: [Pair]) -> Bool {
  every later in 0..pairs.size {
    every earlier in 0..later {
      pairs[earlier].call < pairs[later].call and pairs[earlier].reply < pairs[later].reply
    }
  }
}

// The pairing that's worth the most in all. Of two that tie, it pairs the earlier items.
pub fn align(worths: Worths) -> List<Pair> {
  claim is_in_order(result)
  claim result.size <= worths.rows.size and result.size <= worths.columns
  claim every pair in result {
    pair.call < worths.rows.size
      and pair.reply < worths.columns
      and worths.rows[pair.call][pair.reply] > 0
  }

  best = best_totals(worths)
  var pairs = List<Pair>()
  var unused: Size = 0
  for call in 0..worths.rows.size {
    reply = first_answer(worths, best, call, unused) else continue
    pairs.push(Pair { call, reply })
    unused = reply + 1
  }

  pairs
}

// The first item of the reply, from `unused` on, that can answer this one of the call with no loss.
fn first_answer(worths: Worths, best: [List<Int>], call: Size, unused: Size) -> Size? {
  for reply in unused..worths.columns {
    worth = worths.rows[call][reply]
    if worth > 0 and worth + best[call + 1][reply + 1] == best[call][unused] { return reply }
  }

  none
}

// For each place in the call and in the reply, the most that the items from there on can be worth.
fn best_totals(worths: Worths) -> List<List<Int>> {
  var best = List.filled(worths.rows.size + 1, List.filled(worths.columns + 1, 0))
  for call in reverse 0..worths.rows.size {
    for reply in reverse 0..worths.columns {
      paired = worths.rows[call][reply] + best[call + 1][reply + 1]
      best[call][reply] = max(paired, max(best[call + 1][reply], best[call][reply + 1]))
    }
  }

  best
}
