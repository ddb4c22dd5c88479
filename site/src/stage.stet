// Draws the stage: the landscape, the call and the singer.
import browser
import icons { Icon }
import ./advice
import ./breath { Breath }
import ./faces { Face }
import ./keyboard
import ./labels { place_label }
import ./layout { percent_across, percent_down }
import ./notation { Notation }
import ./places
import ./pointer
import ./scale { Tone, nearest_tone }
import ./scenery { Landscape }
import ./speaker
import ./stage_size
import ./studio
import ./trail { Wind }
import ./voice { Register }

live wind: Wind = if places.is_in_valley { :blowing } else { :still }

// With a value for each part, a change to one doesn't draw the others again.
live sheet = places.display.sheet
live so_far = places.display.so_far
live marked = places.display.marked

pub view Stage() {
  <div class="stage" on.mount={ResizeObserver(_ => stage_size.measure(element)).observe(element)}>
    <Landscape cliff={studio.singer.pose.cliff()} is_evening={places.is_in_valley}/>
    <Staff lit={nearest_tone(studio.singer.pose.pitch)}/>
    <Edges/>
    if speaker.is_unavailable {
      <p class="notice badge warning" role="alert">"This browser won't play sound here"</p>
    } else if speaker.needs_tap {
      <p class="notice badge ask" role="status">
        <Icon name={icons.volume_2}/>"Tap once for sound"
      </p>
    }
    <svg
      id="stage"
      class="surface"
      viewBox="0 0 {layout.width} {layout.height}"
      preserveAspectRatio="none"
      role="application"
      aria-label="The mountain. Hold Space to sing, and steer with the arrows"
      tabindex="0"
      on.mount={document.on_pointermove(merged => pointer.retrace(element, merged), capture: true)}
      on.pointerdown={pointer.press(event)}
      on.pointermove={pointer.follow(event)}
      on.pointerup={pointer.release(event)}
      on.pointercancel={pointer.release(event)}
      on.pointerenter={pointer.set_on_stage(true)}
      on.pointerleave={pointer.set_on_stage(false)}
      on.focus={keyboard.set_stage_focused(true)}
      on.blur={keyboard.set_stage_focused(false)}
      on.keydown={keyboard.press_on_stage(event)}
      on.contextmenu.prevent={}
    >
      if studio.on_stage is some(breath) { <Ribbon breath={breath}/> }
    </svg>
    if @sheet is some(sheet) {
      <Notation
        sheet={sheet}
        so_far={@so_far}
        is_over={@marked is not none}
        slips={places.display.slips}
      />
    }
    if studio.performance?.marker() is some(across) {
      <div class="marker" style.left="{percent_across(across)}%"></div>
    }
    if studio.performance?.count() is some(count) {
      <p class="count" role="timer">{count}</p>
    }
    if studio.on_stage is some(breath) { <Cracks breath={breath}/> }
    <Performer/>
    <p class="readout {studio.singer.register.name}" class.low={places.display.is_readout_low}>
      "{nearest_tone(studio.singer.pose.pitch).label} in {studio.singer.register.name}"
    </p>
  </div>
}

view Performer() {
  <div
    class="singer"
    class.teacher={studio.performer == :teacher}
    style.left="{percent_across(studio.singer_across)}%"
    style.top="{percent_down(studio.singer.pose.pitch)}%"
  >
    <Face
      singer={studio.singer}
      is_singing={studio.sounding is not none}
      is_teacher={studio.performer == :teacher}
    />
  </div>
}

view Staff(lit: Tone) {
  for tone in Tone.all {
    <div
      class="tone"
      class.lit={tone == lit}
      style.top="{percent_down(tone.pitch())}%"
      aria-hidden="true"
    >
      <span>{tone.label}</span>
    </div>
  }
}

// While the voice sounds, only one edge of the cliff can flip it, and that one is lit.
view Edges() {
  live cliff = studio.singer.pose.cliff()

  <Edge into={:head} pitch={@cliff.top} label="↑ cracks into head"/>
  <Edge into={:chest} pitch={@cliff.foot} label="↓ cracks into chest"/>
}

view Edge(into: Register, pitch: Int, label: Str) {
  live is_sounding = studio.sounding is not none
  live is_idle = @is_sounding and studio.singer.register == into
  live spot = place_label(@sheet, stage_size.room, pitch, into)

  <div
    class="edge {into.name}"
    class.armed={@is_sounding and not @is_idle}
    style.top="{percent_down(pitch)}%"
  ></div>
  if @spot is some(spot) and not @is_idle {
    <span
      class="label {into.name}"
      class.above={spot.is_above}
      style.left="{F64(spot.left) / 100.0}rem"
      style.top="{percent_down(pitch)}%"
    >
      {label}
    </span>
  }
}

view Ribbon(breath: Breath) {
  live stretches = trail.stretches(breath, @wind)

  for i, stretch in @stretches key i { <polyline class="lining" points={stretch.points}/> }
  for i, stretch in @stretches key i {
    <polyline class="ribbon {stretch.register.name}" points={stretch.points}/>
  }
}

view Cracks(breath: Breath) {
  for i, flip in breath.flips() key i {
    <div
      class="crack"
      class.stray={@marked is some(verdict) and advice.is_stray(verdict, i)}
      style.left="{percent_across(@wind.carry(flip.across, flip.start, breath))}%"
      style.top="{percent_down(flip.singer.pose.pitch)}%"
    ></div>
  }
}
