// How a reply should be marked, said plainly. None of this runs: it's what `judge.judge` is proved
// to agree with, and it shares none of the judge's figures.
import ./align { Pair, is_earlier, is_in_order }
import ./phrase { Break, Note, Phrase }

// Full marks within a fifth of a step, and none a whole step away.
pub spec fn marks_for(wanted: Note, sung: Note) -> Int {
  off = (sung.pitch - wanted.pitch).abs()
  if off <= 20 { 100 } else if off >= 100 { 0 } else { (100 - off) * 5 / 4 }
}

// A pair of notes has a point for being a pair, its marks, and 20 more if the registers agree.
pub spec fn points(call: [Note], reply: [Note], pair: Pair) -> Int {
  (some(wanted), some(sung)) = (call.get(pair.call), reply.get(pair.reply)) else return 0
  1 + marks_for(wanted, sung) + if wanted.register == sung.register { 20 } else { 0 }
}

pub spec fn all_points(call: [Note], reply: [Note], pairs: [Pair]) -> Int {
  pairs.sum(pair => points(call, reply, pair))
}

pub spec fn aligns_notes(call: [Note], reply: [Note], pairs: [Pair]) -> Bool {
  is_in_order(pairs) and every pair in pairs { pair.call < call.size and pair.reply < reply.size }
}

// A crack lands if it goes the right way, with each paired note on the right side of it.
pub spec fn lands(wanted: Break, sung: Break, note_pairs: [Pair]) -> Bool {
  wanted.into == sung.into and every note in note_pairs {
    (note.call < wanted.notes_before) == (note.reply < sung.notes_before)
  }
}

pub spec fn aligns_breaks(
  call: [Break],
  reply: [Break],
  note_pairs: [Pair],
  pairs: [Pair],
) -> Bool {
  is_in_order(pairs) and every pair in pairs {
    pair.call < call.size
      and pair.reply < reply.size
      and lands(call[pair.call], reply[pair.reply], note_pairs)
  }
}

// The notes are aligned for the most points. A tie goes to the notes that let the most cracks land,
// of which these let `landed`, and then to the earliest notes.
pub spec fn is_best_for_notes(call: Phrase, reply: Phrase, pairs: [Pair], landed: Int) -> Bool {
  most = all_points(call.notes, reply.notes, pairs)
  aligns_notes(call.notes, reply.notes, pairs) and every other: List<Pair> {
    if aligns_notes(call.notes, reply.notes, other) and other != pairs {
      all_points(call.notes, reply.notes, other) < most
        or (all_points(call.notes, reply.notes, other) == most and every breaks: List<Pair> {
          if aligns_breaks(call.breaks, reply.breaks, other, breaks) {
            breaks.size < landed or (breaks.size == landed and is_earlier(pairs, other))
          }
        })
    }
  }
}

// Among those notes as many cracks land as can, and a tie goes to the earliest cracks.
pub spec fn is_best_for_breaks(
  call: [Break],
  reply: [Break],
  note_pairs: [Pair],
  pairs: [Pair],
) -> Bool {
  aligns_breaks(call, reply, note_pairs, pairs) and every other: List<Pair> {
    if aligns_breaks(call, reply, note_pairs, other) and other != pairs {
      other.size < pairs.size or (other.size == pairs.size and is_earlier(pairs, other))
    }
  }
}

// The marks are averaged over the call's notes, and each extra note costs 6.
pub spec fn half_for_notes(call: [Note], reply: [Note], pairs: [Pair]) -> Int {
  if call.is_empty() { return 0 }
  max(0, pairs.sum(pair => marks_at(call, reply, pair)) / call.size - 6 * (reply.size - pairs.size))
}

// This is the share of cracks that landed, of those that landed, were missed or strayed.
pub spec fn half_for_breaks(wanted: Int, sung: Int, landed: Int) -> Int {
  all = landed + (wanted - landed) + (sung - landed)
  if all == 0 { 100 } else { 100 * landed / all }
}

spec fn marks_at(call: [Note], reply: [Note], pair: Pair) -> Int {
  (some(wanted), some(sung)) = (call.get(pair.call), reply.get(pair.reply)) else return 0
  marks_for(wanted, sung)
}

// Halfway between two tones counts as the higher.
pub spec fn is_same_tone(wanted: Note, sung: Note) -> Bool {
  (wanted.pitch + 50) / 100 == (sung.pitch + 50) / 100
}

// A note is on the right tone if the one that's paired with it is, in tune or not, in any register.
pub spec fn has_half_of_the_tones(call: [Note], reply: [Note], pairs: [Pair]) -> Bool {
  2 * pairs.count(pair => is_same_tone_at(call, reply, pair)) >= call.size
}

pub spec fn is_same_tone_at(call: [Note], reply: [Note], pair: Pair) -> Bool {
  (some(wanted), some(sung)) = (call.get(pair.call), reply.get(pair.reply)) else return false
  is_same_tone(wanted, sung)
}

// The rest say what a perfect reply is, without a word about pairs or points.
pub spec fn is_the_tune(call: [Note], reply: [Note]) -> Bool {
  reply.size == call.size
    and every i in 0..call.size { (reply[i].pitch - call[i].pitch).abs() <= 20 }
}

pub spec fn has_the_registers(call: [Note], reply: [Note]) -> Bool {
  reply.map(note => note.register) == call.map(note => note.register)
}

// Every note is exactly on a tone, as a Call's are.
pub spec fn is_on_the_scale(notes: [Note]) -> Bool {
  every note in notes { note.pitch % 100 == 0 }
}
