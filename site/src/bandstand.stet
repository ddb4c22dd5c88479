// The fair's part of the panel, where a song is picked and started.
import ./fair
import ./judge { Percent }
import ./pace { Pace }
import ./report { Stars }
import ./school
import ./songs { Song }

pub view Bandstand() {
  <div class="choices" role="group" aria-label="Song">
    for song in Song.all {
      <Choice
        title={song.title}
        best={school.progress.best_at(song, fair.pace)}
        is_picked={song == fair.song}
        on.pick={fair.choose_song(song)}
      />
    }
  </div>
  <div class="choices" role="group" aria-label="Pace">
    for pace in Pace.all {
      <Choice
        title={pace.title}
        best={school.progress.best_at(fair.song, pace)}
        is_picked={pace == fair.pace}
        on.pick={fair.choose_pace(pace)}
      />
    }
  </div>
}

view Choice(title: Str, best: Percent, is_picked: Bool, on.pick) {
  <button aria-pressed={is_picked} on.click={on.pick()}>{title}<Stars score={best}/></button>
}
