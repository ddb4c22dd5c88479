// The fair's part of the panel, where a song is picked and started.
import icons { Icon }
import ./bests
import ./fair
import ./judge { Percent }
import ./pace { Pace }
import ./report { Stars }
import ./results { Results }
import ./songs { Song }
import ./studio

pub view Bandstand() {
  <div class="choices" role="group" aria-label="Song">
    for song in Song.all {
      <Choice
        title={song.title}
        best={bests.progress.best_at(song, fair.pace)}
        is_picked={song == fair.song}
        on.pick={fair.choose_song(song)}
      />
    }
  </div>
  <div class="choices" role="group" aria-label="Pace">
    for pace in Pace.all {
      <Choice
        title={pace.title}
        best={bests.progress.best_at(fair.song, pace)}
        is_picked={pace == fair.pace}
        on.pick={fair.choose_pace(pace)}
      />
    }
  </div>
  <button
    class="start"
    class.primary={not studio.is_in_song}
    on.click={if studio.is_in_song { studio.clear() } else { fair.start() }}
  >
    if studio.is_in_song {
      <Icon name={icons.square}/>"Stop"
    } else {
      <Icon name={icons.play}/>"Start"
    }
  </button>
  if fair.grades is some(grades) { <Results grades={grades}/> }
}

view Choice(title: Str, best: Percent, is_picked: Bool, on.pick) {
  <button aria-pressed={is_picked} on.click={on.pick()}>{title}<Stars score={best}/></button>
}
