// Where the player is, what's shown there, and going from one place to another.
import ./display { Display }
import ./fair
import ./lessons { Lesson }
import ./school
import ./studio
import ./valley

pub type Place = lesson(Lesson) | fair | valley

pub const in_order: List<Place> =
  Lesson.all.map(lesson => Place.lesson(lesson)) + [Place.fair, Place.valley]

pub fn Place.title(self) -> Str {
  match self {
    :lesson(lesson) => lesson.title
    :fair => "Village fair"
    :valley => "Echo valley"
  }
}

pub var current = Place.lesson(:crack)
pub live is_in_valley = @current == :valley

pub live display: Display = match @current {
  :lesson(lesson) => school.display(lesson)
  :fair => fair.display()
  :valley => valley.display()
}

pub fn go_to(chosen: Place) {
  @current = chosen
  valley.set_band(false)
  studio.clear()
  match chosen {
    :lesson(lesson) => school.begin(lesson)
    :fair => fair.present_song()
    :valley => valley.arrive()
  }
}

pub fn go_on_from(lesson: Lesson) {
  go_to(if lesson.next() is some(next) { :lesson(next) } else { :fair })
}
