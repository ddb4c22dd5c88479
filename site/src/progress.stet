// The best score that each lesson has had, and each song at each pace.
import json { Json }
import ./exercise { Exercise }
import ./judge { Percent }
import ./lessons { Lesson }
import ./pace { Pace }
import ./songs { Song }

// Lessons and songs are kept by name, so that adding one doesn't disturb the rest.
pub type Progress { bests: Map<Text, Percent> = Map() }
pub Progress is Json

pub fn Progress.new() -> Progress { Progress {} }

pub fn Progress.best(self, lesson: Lesson) -> Percent { @bests.get(lesson.name) else 0 }

pub fn Progress.record(edit self, lesson: Lesson, answered: Exercise, score: Percent) {
  // A reply to a moved call is only practice, so no caller may record one.
  proved require answered.call == answered.given
  claim @best(lesson) == max((old self).best(lesson), score)

  // A bad try never takes away what was earned, here or in another lesson.
  claim every any_lesson: Lesson { @best(any_lesson) >= (old self).best(any_lesson) }

  // Nor does a good one earn anything in another lesson.
  claim every other: Lesson { other == lesson or @best(other) == (old self).best(other) }
  claim every song: Song {
    every pace: Pace { @best_at(song, pace) == (old self).best_at(song, pace) }
  }

  @bests[lesson.name] = max(@best(lesson), score)
}

fn name_of(song: Song, pace: Pace) -> Text { "{song.name} {pace.name}" }

pub fn Progress.best_at(self, song: Song, pace: Pace) -> Percent {
  @bests.get(name_of(song, pace)) else 0
}

pub fn Progress.record_song(edit self, song: Song, pace: Pace, score: Percent) {
  claim @best_at(song, pace) == max((old self).best_at(song, pace), score)

  // It changes nothing for another song or pace, or for a lesson.
  claim every other: Song {
    every at: Pace {
      (other == song and at == pace) or @best_at(other, at) == (old self).best_at(other, at)
    }
  }

  claim every lesson: Lesson { @best(lesson) == (old self).best(lesson) }

  @bests[name_of(song, pace)] = max(@best_at(song, pace), score)
}

test "a song's best is kept beside the lessons' that were saved before there were songs" {
  var progress = json.decode<Progress>(`{"bests":{"crack":80}}`)
  for score in [68, 50] { progress.record_song(:cowbells, :walk, score) }
  expect json.encode(progress) == `{"bests":{"crack":80,"cowbells walk":68}}`
}
