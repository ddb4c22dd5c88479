// Why `align` finds the best pairing, and the earliest of those that tie.
part of align

// What `best_totals` works out for one place.
spec fn most(worths: Worths, call: Int, reply: Int) -> Int {
  decreases max(worths.rows.size - call, 0) + max(worths.columns - reply, 0)
  claim 0 <= result <= 255 * max(worths.rows.size - call, 0)

  if call >= worths.rows.size or reply >= worths.columns { return 0 }
  paired = worth_at(worths, call, reply) + most(worths, call + 1, reply + 1)
  max(paired, max(most(worths, call + 1, reply), most(worths, call, reply + 1)))
}

spec fn has_totals(worths: Worths, row: [Int], call: Int, from: Int) -> Bool {
  row.size == worths.columns + 1
    and every reply in from..row.size { row[reply] == most(worths, call, reply) }
}

spec fn are_totals(worths: Worths, best: [List<Int>]) -> Bool {
  best.size == worths.rows.size + 1
    and every call in 0..best.size { has_totals(worths, best[call], call, 0) }
}

spec fn loses_nothing(worths: Worths, call: Int, unused: Int, reply: Int) -> Bool {
  worth_at(worths, call, reply) > 0
    and worth_at(worths, call, reply) + most(worths, call + 1, reply + 1)
      == most(worths, call, unused)
}

// What `first_answer` finds, or else the number of columns.
spec fn is_first_answer(worths: Worths, call: Int, unused: Int, reply: Int) -> Bool {
  unused <= reply <= worths.columns
    and (reply == worths.columns or loses_nothing(worths, call, unused, reply))
    and every earlier in unused..reply { not loses_nothing(worths, call, unused, earlier) }
}

spec fn starts_from(pairs: [Pair], call: Int, reply: Int) -> Bool {
  every pair in pairs { pair.call >= call and pair.reply >= reply }
}

proof fn fewer_items_are_worth_no_more(
  worths: Worths,
  call: Int,
  reply: Int,
  to_call: Int,
  to_reply: Int,
) {
  require call <= to_call and reply <= to_reply
  decreases to_call - call + to_reply - reply
  claim most(worths, to_call, to_reply) <= most(worths, call, reply)

  if call < to_call {
    fewer_items_are_worth_no_more(worths, call + 1, reply, to_call, to_reply)
  } else if reply < to_reply {
    fewer_items_are_worth_no_more(worths, call, reply + 1, to_call, to_reply)
  }
}

proof fn none_is_worth_more(worths: Worths, pairs: [Pair], call: Int, reply: Int) {
  require is_pairing(worths, pairs) and starts_from(pairs, call, reply)
  decreases pairs.size
  claim total(worths, pairs) <= most(worths, call, reply)

  if pairs.first() is some(first) {
    none_is_worth_more(worths, pairs[1..], first.call + 1, first.reply + 1)
    fewer_items_are_worth_no_more(worths, call, reply, first.call, first.reply)
  }
}

// An item of the call that has no answer can be left out at no cost.
proof fn unanswered_adds_nothing(worths: Worths, call: Int, unused: Int, from: Int) {
  require unused <= from <= worths.columns and is_first_answer(worths, call, unused, worths.columns)
  decreases worths.columns - from
  claim if most(worths, call, from) == most(worths, call, unused) {
    most(worths, call + 1, unused) == most(worths, call, unused)
  }

  if from < worths.columns { unanswered_adds_nothing(worths, call, unused, from + 1) }
}

// A rival is a best pairing. So far it has either made the same pairs, and has its others still to
// come, or else it has fallen behind.
spec fn leads(pairs: [Pair], rival: [Pair], call: Int, unused: Int) -> Bool {
  is_earlier(pairs, rival)
    or (pairs.size <= rival.size
      and rival[..pairs.size] == pairs
      and starts_from(rival[pairs.size..], call, unused))
}

spec fn is_rival(worths: Worths, rival: [Pair]) -> Bool {
  is_pairing(worths, rival) and total(worths, rival) == most(worths, 0, 0)
}

proof fn keeps_the_lead(
  worths: Worths,
  pairs: [Pair],
  rival: [Pair],
  call: Size,
  unused: Size,
  reply: Size,
) {
  require is_rival(worths, rival) and leads(pairs, rival, call, unused)
  require total(worths, pairs) + most(worths, call, unused) == most(worths, 0, 0)
  require is_first_answer(worths, call, unused, reply)
  claim if reply == worths.columns {
    leads(pairs, rival, call + 1, unused)
  } else {
    leads(pairs + [Pair { call, reply }], rival, call + 1, reply + 1)
  }

  if not is_earlier(pairs, rival) {
    rest = rival[pairs.size..]
    if rest.first() is some(next) {
      none_is_worth_more(worths, rest[1..], next.call + 1, next.reply + 1)
      fewer_items_are_worth_no_more(worths, call, unused, next.call, next.reply)
    }
  }
}

// These pairs can still grow into a best pairing, and no other best pairing is earlier.
spec fn is_best_so_far(worths: Worths, pairs: [Pair], call: Int, unused: Int) -> Bool {
  unused <= worths.columns
    and total(worths, pairs) + most(worths, call, unused) == most(worths, 0, 0)
    and every rival: List<Pair> {
      if is_rival(worths, rival) { leads(pairs, rival, call, unused) }
    }
}

proof fn stays_best(worths: Worths, pairs: [Pair], call: Size, unused: Size, reply: Size) {
  require is_best_so_far(worths, pairs, call, unused)
    and is_first_answer(worths, call, unused, reply)
  claim if reply == worths.columns {
    is_best_so_far(worths, pairs, call + 1, unused)
  } else {
    is_best_so_far(worths, pairs + [Pair { call, reply }], call + 1, reply + 1)
  }

  if reply == worths.columns {
    unanswered_adds_nothing(worths, call, unused, unused)
    prove every rival: List<Pair> {
      if is_rival(worths, rival) { leads(pairs, rival, call + 1, unused) }
    } by {
      keeps_the_lead(worths, pairs, rival, call, unused, reply)
    }
  } else {
    prove every rival: List<Pair> {
      if is_rival(worths, rival) {
        leads(pairs + [Pair { call, reply }], rival, call + 1, reply + 1)
      }
    } by {
      keeps_the_lead(worths, pairs, rival, call, unused, reply)
    }
  }
}

proof fn none_at_all_is_worth_more(worths: Worths) {
  claim every other: List<Pair> {
    if is_pairing(worths, other) { total(worths, other) <= most(worths, 0, 0) }
  } by {
    none_is_worth_more(worths, other, 0, 0)
  }
}
