// Explains a verdict: a mark for each note and break, and the one thing most worth mending.
import ./align { tuning }
import ./call { Call }
import ./judge { Verdict, is_on_tone }
import ./phrase { Note }
import ./scale { nearest_tone }

pub const no_crack = "Moved here, the call stays in chest and has no crack."

// A note that's `near` is on the right tone, but out of tune.
pub type Mark = hit | near | missed

// Which of the reply's notes was paired with this one of the call.
fn paired_with(verdict: Verdict, index: Size) -> Size? {
  verdict.note_pairs.first_where(pair => pair.call == index)?.reply
}

// The same, but only if it's on the tone that's wanted.
pub fn paired_on_tone(verdict: Verdict, index: Size, wanted: Note) -> Size? {
  at = try paired_with(verdict, index)
  if is_on_tone(wanted, verdict.reply.notes[at]) { at } else { none }
}

fn answer(verdict: Verdict, index: Size) -> Note? {
  verdict.reply.notes[try paired_with(verdict, index)]
}

pub fn note_mark(call: Call, verdict: Verdict, index: Size) -> Mark {
  wanted = call.phrase().notes[index]
  at = paired_on_tone(verdict, index, wanted) else return :missed
  if tuning(wanted, verdict.reply.notes[at]) == 100 { :hit } else { :near }
}

pub fn has_missed_note(call: Call, verdict: Verdict) -> Bool {
  first_marked(call, verdict, :missed) is not none
}

// Whether the reply had the break that leads into this syllable.
pub fn has_landed(call: Call, verdict: Verdict, index: Size) -> Bool {
  breaks = call.phrase().breaks
  verdict.break_pairs.any(pair => breaks[pair.call].notes_before == index)
}

// Whether this one of the reply's breaks answers none of the call's.
pub fn is_stray(verdict: Verdict, index: Size) -> Bool {
  not verdict.break_pairs.any(pair => pair.reply == index)
}

pub fn stray_count(verdict: Verdict) -> Int { verdict.reply.breaks.size - verdict.break_pairs.size }

pub fn extra_count(verdict: Verdict) -> Int { verdict.reply.notes.size - verdict.note_pairs.size }

pub fn advise(call: Call, verdict: Verdict) -> Text {
  on_wrong_note(call, verdict)
    else on_missed_break(call, verdict)
    else on_stray_break(verdict)
    else on_tuning(call, verdict)
    else on_extra_notes(call, verdict)
    else on_perfect_reply(call)
}

fn first_marked(call: Call, verdict: Verdict, mark: Mark) -> Size? {
  for index in 0..call.syllables.size {
    if note_mark(call, verdict, index) == mark { return index }
  }

  none
}

pub fn name(call: Call, index: Size) -> Text {
  "“{call.word(index)}” on {nearest_tone(call.syllables[index].pose.pitch).label}"
}

fn on_wrong_note(call: Call, verdict: Verdict) -> Text? {
  index = try first_marked(call, verdict, :missed)
  sung = answer(verdict, index)
    else return "I didn't hear {name(call, index)}. Stay on each note until it lights up, all in one breath."

  "I sang {name(call, index)}, and you sang {nearest_tone(sung.pitch).label}."
}

fn on_missed_break(call: Call, verdict: Verdict) -> Text? {
  for index in 0..call.syllables.size {
    if call.breaks_before(index) and not has_landed(call, verdict, index) {
      return "I missed the crack on the way to {name(call, index)}. {how_to_crack(call, index)}"
    }
  }

  none
}

fn how_to_crack(call: Call, index: Size) -> Text {
  if call.new_vowel(index) is some(vowel) { return "Switch to “{vowel.name}” just as you leap." }
  if call.new_effort(index) is some(effort) { return "Switch to {effort.name} just as you leap." }

  syllable = call.syllables[index]
  edge = if syllable.register == :head { "over the top" } else { "past the foot" }
  "With “{syllable.pose.vowel.name}” and {syllable.pose.effort.name}, that leap is the one that takes you {edge} of the cliff."
}

fn on_stray_break(verdict: Verdict) -> Text? {
  for index, sung in verdict.reply.breaks {
    if not is_stray(verdict, index) { continue }
    place = if sung.notes_before == 0 {
      "before your first note"
    } else {
      "after your {nearest_tone(verdict.reply.notes[sung.notes_before - 1].pitch).label}"
    }

    return "You cracked into {sung.into.name} {place}, which is one crack more than I did. Watch the lit edge of the cliff."
  }

  none
}

fn on_tuning(call: Call, verdict: Verdict) -> Text? {
  index = try first_marked(call, verdict, :near)
  sung = try answer(verdict, index)
  side = if sung.pitch > call.syllables[index].pose.pitch { "sharp" } else { "flat" }
  praising_cracks(
    call,
    "Your {name(call, index)} was a little {side}. Aim for the middle of the note.",
  )
}

fn on_extra_notes(call: Call, verdict: Verdict) -> Text? {
  extras = extra_count(verdict)
  if extras == 0 { return none }
  praising_cracks(
    call,
    "You also held {extras.with_noun("note", "notes")} that I didn't. Leap briskly, and rest only when you land.",
  )
}

fn praising_cracks(call: Call, advice: Str) -> Text {
  if call.has_crack() { "Good cracks! {advice}" } else { advice }
}

fn on_perfect_reply(call: Call) -> Text {
  if not call.has_crack() { return "Juchhu! Every note true. {no_crack}" }
  "Juchhu! Every note true, and every crack in its place. The goats are jealous."
}
