// A bass and a zither, who play a waltz and choose their chords to suit the singer.
import ./chimes { Chimes }
import ./scale { Tone }

// The far echoes are a beat and a beat and a half behind, so that they fall in time.
pub const beat_seconds = 0.45

pub table Chord | root: Tone {
  c             | :c4
  g7            | :g3
  f             | :f4
}

table voicing(chord: Chord) -> List<Tone> {
  :c  => [:g3, :c4, :e4]
  :g7 => [:g3, :b3, :d4, :f4]
  :f  => [:a3, :c4, :f4]
}

// Tones that are seven steps apart are the same note, in another octave.
fn Chord.has(self, tone: Tone) -> Bool { voicing(self).any(own => Int(own) % 7 == Int(tone) % 7) }

// The band keeps its chord for as long as that suits the tone.
pub fn Chord.under(self, tone: Tone) -> Chord {
  claim result.has(tone)

  if @has(tone) {
    self
  } else if Chord.c.has(tone) {
    :c
  } else if Chord.g7.has(tone) {
    :g7
  } else {
    :f
  }
}

pub type Beat = Int where 0 <= it < 3

pub type Band { chord: Chord = :c, beat: Beat = 0, seconds_to_beat: F64 = 0.0 }

pub fn Band.new() -> Band { Band {} }

pub fn Band.play(edit self, seconds: F64, sung: Tone?, edit chimes: Chimes) {
  @seconds_to_beat -= seconds
  if @seconds_to_beat > 0.0 { return }
  @seconds_to_beat += beat_seconds
  @strike(@beat, sung, edit chimes)
  @beat = (@beat + 1) % 3
}

// The bass has a bar's first beat, and the zither the other two.
pub fn Band.strike(edit self, beat: Beat, sung: Tone?, edit chimes: Chimes) {
  if sung is some(tone) { @chord = @chord.under(tone) }
  if beat == 0 {
    chimes.pluck(scale.hertz(@chord.root.pitch()) / 2.0, 0.09, 0.3)
  } else {
    for string, tone in voicing(@chord) {
      chimes.pluck(scale.hertz(tone.pitch()), 0.025, 0.13, delay: 0.012 * F64(string))
    }
  }
}

expect [Tone.e5, Tone.g4, Tone.b4, Tone.f5, Tone.a4].map(tone => Chord.c.under(tone))
  == [:c, :c, :g7, :g7, :f]

expect Chord.g7.under(:g4) == :g7 and Chord.f.under(:c5) == :f
