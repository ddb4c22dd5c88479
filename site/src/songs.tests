import ./answer { judge_answer }
import ./call { Call }
import ./helpers { sung_by_hand }
import ./judge { stars }
import ./pace { Pace }

fn lines_of(song: Song) -> List<Line> { List.filled_by(4, index => song.line(index)) }

test "Cowbells opens with C4 E4 C5 E4 C4, for 2, 1, 2, 1 and 3 beats" {
  line = Song.cowbells.line(0)
  expect line.call.syllables.map(syllable => syllable.pose.pitch) == [300, 500, 1000, 500, 300]
  expect line.beats == [2, 1, 2, 1, 3]
}

test "every line has five to eight notes from G3 to G5 in nine beats, a crack, and its own tune" {
  lines = Song.all.flat_map(song => lines_of(song))
  tunes = lines.map(line => line.call.syllables.map(syllable => syllable.pose.pitch))
  expect Set.of(tunes).size == 12
  for line in lines {
    expect 5 <= line.beats.size <= 8 and line.beats.sum() == 9
    expect line.call.syllables.all(syllable => 195.9 < scale.hertz(syllable.pose.pitch) < 784.1)
    expect not line.call.phrase().breaks.is_empty()
  }
}

test "the first song is all on an easy oh" {
  for line in lines_of(:cowbells) { expect not line.call.needs_keys() }
}

test "in the other songs, tracing any line on one vowel and effort gets its cracks wrong" {
  (song, vowel, effort) = (each(Song.all[1..]), each(Vowel.all), each(Effort.all))
  for line in lines_of(song) {
    traced = Call(line.call.syllables.map(syllable => Pose { ..syllable.pose, vowel, effort }))
    expect judge_answer(line.call, traced.sung()).for_breaks < 100
  }
}

test "every line can get three stars with the keys a little early or a little late" {
  (song, are_keys_early) = (each(Song.all), each(true, false))
  for line in lines_of(song) {
    expect stars(judge_answer(line.call, sung_by_hand(line.call, are_keys_early)).score()) == 3
  }
}

test "the teacher sings a line's notes and cracks in just its three bars, from left to right" {
  (song, pace) = (each(Song.all), each(Pace.all))
  for line in lines_of(song) {
    sung = line.sung(pace)
    expect judge_answer(line.call, sung).score() == 100 and sung.ms() == 9 * pace.beat_ms
    for frame in sung.frames {
      expect (frame.across - (80 + 100 * frame.end / pace.beat_ms)).abs() <= 3
    }
  }
}

test "the band's steps last as long as the song, and have each line where the judging expects it" {
  (song, index) = (each(Song.all), each(0..4))
  (steps, pace, line) = (song.steps(), Pace.walk, song.line(index))
  expect steps.size * 600 == pace.song_ms()
  for at, singer in line.call.syllables {
    (beat, tone) = (line.beats_before(at), nearest_tone(singer.pose.pitch))
    expect steps[pace.call_start(index) / 600 + beat] == Step { tone, teacher: singer }
    expect steps[pace.reply_start(index) / 600 + beat] == Step { tone }
  }
}

test "a note is drawn from its beat, and a longer one is wider" {
  expect Song.cowbells.line(0).spans().map(span => (span.from, span.to))
    == [(80, 264), (280, 364), (380, 564), (580, 664), (680, 964)]
}
