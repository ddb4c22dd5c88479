// Scores a reply. Half of the score is for its notes, and half for where it breaks.
must not panic

import ./align { Alignment, Pair, align, is_in_order, tuning }
import ./marking {
  aligns_breaks, aligns_notes, all_points, half_for_breaks, half_for_notes, has_half_of_the_tones,
  has_the_registers, is_best_for_breaks, is_best_for_notes, is_on_the_scale, is_same_tone,
  is_same_tone_at, is_the_tune, lands,
}
import ./phrase { Break, Note, Phrase }
import ./scale { nearest_tone }

part proofs/judge

pub type Percent = Int where 0 <= it <= 100
pub type StarCount = Int where 0 <= it <= 3

// Each note that's held beyond the call's comes off the score for notes.
const extra_note_cost = 6

// The most that a reply scores if under half of the call's notes were on the right tone.
const most_without_a_star = 59

pub data Verdict {
  reply: Phrase,
  note_pairs: List<Pair>,
  break_pairs: List<Pair>,
  for_notes: Percent,
  for_breaks: Percent,
  has_enough_notes: Bool,
}

fn Verdict.average(self) -> Percent { (@for_notes + @for_breaks) / 2 }

pub fn Verdict.score(self) -> Percent {
  if @has_enough_notes { @average() } else { min(@average(), most_without_a_star) }
}

// Whether having too few notes on the right tone has lowered the score.
pub fn Verdict.is_held_back(self) -> Bool { @score() < @average() }

pub table stars(score: Percent) -> StarCount {
  0..=59  => 0
  60..=79 => 1
  80..=94 => 2
  else    => 3
}

pub fn is_on_tone(wanted: Note, sung: Note) -> Bool {
  claim result == is_same_tone(wanted, sung)

  nearest_tone(sung.pitch) == nearest_tone(wanted.pitch)
}

fn count_on_tone(call: [Note], reply: [Note], pairs: [Pair]) -> Size {
  proved require aligns_notes(call, reply, pairs)
  claim result == pairs.count(pair => is_same_tone_at(call, reply, pair))

  pairs.count(pair => is_on_tone(call[pair.call], reply[pair.reply]))
}

fn score_notes(call: [Note], reply: [Note], pairs: [Pair]) -> Percent {
  proved require aligns_notes(call, reply, pairs) and pairs.size <= min(call.size, reply.size)
  claim result == half_for_notes(call, reply, pairs)
  claim (result == 100)
    == (not pairs.is_empty() and pairs.size == call.size and is_the_tune(call, reply))

  proof all_paired_is_in_step(pairs, max(call.size, reply.size))
  if pairs.is_empty() { return 0 }
  in_tune = pairs.sum(pair => tuning(call[pair.call], reply[pair.reply])) / call.size
  max(0, in_tune - extra_note_cost * (reply.size - pairs.size))
}

// A stray break counts against the reply just as a missing one does.
fn score_breaks(wanted: Size, sung: Size, matched: Size) -> Percent {
  require matched <= wanted and matched <= sung

  if wanted + sung == 0 { 100 } else { 100 * matched / (wanted + sung - matched) }
}

pub fn judge(call: Phrase, reply: Phrase) -> Verdict {
  claim result.reply == reply

  // The reply is aligned with the call in order, and each note or break is matched at most once.
  claim is_in_order(result.note_pairs) and is_in_order(result.break_pairs)
  claim every pair in result.note_pairs {
    pair.call < call.notes.size and pair.reply < reply.notes.size
  }

  claim every pair in result.break_pairs {
    pair.call < call.breaks.size and pair.reply < reply.breaks.size
  }

  // A break only counts if it goes the right way, and is in order with the notes too.
  claim every pair in result.break_pairs {
    call.breaks[pair.call].into == reply.breaks[pair.reply].into
      and every note in result.note_pairs {
        (note.call < call.breaks[pair.call].notes_before)
          == (note.reply < reply.breaks[pair.reply].notes_before)
      }
  }

  // The alignment is the best there is: for its points, then for its cracks, and then the earliest.
  claim is_best_for_notes(call, reply, result.note_pairs, result.break_pairs.size)
  claim is_best_for_breaks(call.breaks, reply.breaks, result.note_pairs, result.break_pairs)

  // No equally good pairing of the notes would land more cracks.
  claim every notes: List<Pair> {
    every breaks: List<Pair> {
      if aligns_notes(call.notes, reply.notes, notes)
          and aligns_breaks(call.breaks, reply.breaks, notes, breaks)
          and all_points(call.notes, reply.notes, notes)
            >= all_points(call.notes, reply.notes, result.note_pairs) {
        breaks.size <= result.break_pairs.size
      }
    }
  }

  claim result.for_notes == half_for_notes(call.notes, reply.notes, result.note_pairs)
  claim result.for_breaks
    == half_for_breaks(call.breaks.size, reply.breaks.size, result.break_pairs.size)

  // The score is the average of those, but no more than 59 with too few notes on the right tone.
  spec average = (result.for_notes + result.for_breaks) / 2
  spec is_enough = has_half_of_the_tones(call.notes, reply.notes, result.note_pairs)
  claim result.score() == if is_enough { average } else { min(average, 59) }
  claim result.is_held_back() == (not is_enough and average > 59)

  // Something is paired whenever there's anything to pair.
  claim result.note_pairs.is_empty() == (call.notes.is_empty() or reply.notes.is_empty())

  // A reply that's just the call scores 100, even if it's a little out of tune.
  claim if not call.notes.is_empty()
      and is_on_the_scale(call.notes)
      and is_the_tune(call.notes, reply.notes)
      and has_the_registers(call.notes, reply.notes)
      and reply.breaks == call.breaks {
    result.score() == 100
  }

  // No other tune does, and no other cracks.
  claim if result.score() == 100 { is_the_tune(call.notes, reply.notes) }
  claim if result.score() == 100 { reply.breaks == call.breaks }

  // In a call of a lesson's length, three stars take every crack and no stray one.
  claim if stars(result.score()) == 3 and call.breaks.size <= 8 {
    result.break_pairs.size == call.breaks.size and reply.breaks.size == call.breaks.size
  }

  // Neither the tune alone nor the cracks alone can earn a star.
  claim if reply.breaks.is_empty() and not call.breaks.is_empty() { stars(result.score()) == 0 }
  claim if reply.notes.is_empty() { stars(result.score()) == 0 }

  // A star takes at least half of the call's notes on the right tone.
  claim if stars(result.score()) > 0 {
    has_half_of_the_tones(call.notes, reply.notes, result.note_pairs)
  }

  // So however they were paired, whoever gets a star has sung at least half of the tune's tones.
  claim if stars(result.score()) > 0 {
    2 * call.notes.count(wanted => reply.notes.any(sung => is_same_tone(wanted, sung)))
      >= call.notes.size
  }

  // Nor does it pay to crack everywhere, in the hope that some will land.
  claim result.for_breaks * reply.breaks.size <= 100 * call.breaks.size

  Alignment { notes: note_pairs, breaks: break_pairs, .. } = align(call, reply)
  for_notes = score_notes(call.notes, reply.notes, note_pairs)
  for_breaks = score_breaks(call.breaks.size, reply.breaks.size, break_pairs.size)
  has_enough_notes = 2 * count_on_tone(call.notes, reply.notes, note_pairs) >= call.notes.size
  proof paired_tones_were_sung(call.notes, reply.notes, note_pairs)
  proof something_is_paired(call, reply, note_pairs, break_pairs.size)
  proof the_tune_is_all_paired(call, reply, note_pairs, break_pairs.size)
  proof all_paired_is_in_step(note_pairs, max(call.notes.size, reply.notes.size))
  proof the_same_breaks_all_land(call.breaks, reply.breaks, note_pairs, break_pairs)
  proof only_the_same_breaks_all_land(call, reply, note_pairs, break_pairs)
  Verdict { reply, note_pairs, break_pairs, for_notes, for_breaks, has_enough_notes }
}
