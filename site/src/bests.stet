// Keeps the player's best scores in the browser.
import storage
import ./exercise { Exercise }
import ./judge { Percent }
import ./lessons { Lesson }
import ./pace { Pace }
import ./progress { Progress }
import ./songs { Song }

live saved = storage.slot("progress", Progress())
pub live progress = @saved.value

// A reply to a moved call is only practice.
pub fn record_lesson(lesson: Lesson, answered: Exercise, score: Percent) {
  if not answered.is_moved() { @saved.change(it => it.record(lesson, answered, score)) }
}

pub fn record_song(song: Song, pace: Pace, score: Percent) {
  @saved.change(it => it.record_song(song, pace, score))
}
