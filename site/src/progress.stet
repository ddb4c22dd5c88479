// The best score that each lesson has had.
import json { Json }
import ./judge { Percent }
import ./lessons { Lesson }

// Lessons are kept by name, so that adding one doesn't disturb the rest.
pub type Progress { bests: Map<Text, Percent> = Map() }
pub Progress is Json

pub fn Progress.new() -> Progress { Progress {} }

pub fn Progress.best(self, lesson: Lesson) -> Percent { @bests.get(lesson.name) else 0 }

pub fn Progress.record(edit self, lesson: Lesson, score: Percent) {
  claim @best(lesson) == max((old self).best(lesson), score)

  // A bad try never takes away what was earned, here or in another lesson.
  claim every any_lesson: Lesson { @best(any_lesson) >= (old self).best(any_lesson) }

  // Nor does a good one earn anything in another lesson.
  claim every other: Lesson { other == lesson or @best(other) == (old self).best(other) }

  @bests[lesson.name] = max(@best(lesson), score)
}
