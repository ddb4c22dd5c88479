// The landscape. Its cliff is the break in the voice, so the snow above is head and the meadow
// below is chest.
import random
import ./layout
import ./voice { Cliff }

data Crag { points: Text, shade: Int }
data Fir { x: Int, y: Int, size: F64 }

const crags: List<Crag> = carve_crags()
const snow_edge: Text = drape_snow()
const firs: List<Fir> = plant_firs()

// Upright slabs, each split on a slant into an upper face and a lower one.
fn carve_crags() -> List<Crag> {
  var rng = random.new(7)
  var carved = List<Crag>()
  for x in -40..1040 by 34 {
    (top, waist, foot) = (x + rng.below(22), x + rng.below(30), x + rng.below(22))
    (left, right) = (25 + rng.below(50), 25 + rng.below(50))
    carved.push(Crag {
      points: "{top},0 {top + 70},0 {waist + 70},100 {foot},100 {waist},{left}",
      shade: rng.below(3),
    })

    carved.push(Crag {
      points: "{waist},{left} {waist + 36},{right} {foot + 44},100 {foot},100",
      shade: 1 + rng.below(3),
    })
  }

  carved
}

fn drape_snow() -> Text {
  var rng = random.new(3)
  var path = "M 0 0 V 6"
  for x in 0..1000 by 20 {
    path.add(" Q {x + 10} {6 + rng.below(26)} {x + 20} {4 + rng.below(5)}")
  }

  path + " V 0 Z"
}

// The firs keep to the sides, out of the way of the notes. Those further down are nearer.
fn plant_firs() -> List<Fir> {
  var rng = random.new(11)
  var planted = List<Fir>()
  for y in 34..330 by 13 {
    inset = rng.below(190 - y / 3)
    x = if planted.size % 2 == 0 { inset } else { 1000 - inset }
    planted.push(Fir { x, y, size: 0.55 + F64(y) / 330.0 })
  }

  planted
}

pub view Landscape(cliff: Cliff, is_evening: Bool) {
  <div
    class="landscape"
    class.evening={is_evening}
    style.--top="{layout.percent_down(cliff.top)}%"
    style.--foot="{layout.percent_down(cliff.foot)}%"
    aria-hidden="true"
  >
    <div class="sun"></div>
    <Peaks/>
    <div class="cliff">
      <svg class="rock" viewBox="0 0 1000 100" preserveAspectRatio="none">
        for i, crag in crags key i { <polygon class="shade-{crag.shade}" points={crag.points}/> }
      </svg>
      <svg class="snow" viewBox="0 0 1000 24" preserveAspectRatio="none"><path d={snow_edge}/></svg>
      <Goat/>
    </div>
    <Meadow/>
  </div>
}

view Peaks() {
  <svg class="peaks" viewBox="0 0 1000 200" preserveAspectRatio="xMidYMax slice">
    <path
      class="far"
      d="M 0 200 V 120 L 70 70 130 112 220 52 310 120 390 84 470 128 570 60 650 110 760 40 860 104 930 72 1000 116 V 200 Z"
    />
    <path
      class="lit"
      d="M 0 200 V 170 L 60 140 150 66 250 150 330 116 420 176 520 140 590 160 672 22 700 34 790 146 880 108 1000 178 V 200 Z"
    />
    <path
      class="shaded"
      d="M 150 66 L 250 150 300 200 H 190 L 160 140 170 112 Z M 330 116 L 420 176 450 200 H 350 L 324 156 Z M 672 22 L 700 34 790 146 840 200 H 720 L 682 130 696 86 Z M 880 108 L 1000 178 V 200 H 920 L 878 152 Z"
    />
    <path class="lit" d="M 0 200 V 190 Q 180 172 380 190 T 720 186 T 1000 188 V 200 Z"/>
  </svg>
}

view Goat() {
  <svg class="goat" viewBox="0 0 48 44">
    <path class="horn" d="M 11 11 Q 15 -1 25 5"/>
    <path d="M 3 17 L 9 9 14 10 19 19 H 38 L 43 15 42 23 41 44 H 38 L 36 32 H 22 L 20 44 H 17 L 15 28 11 19 7 20 6 25 Z"/>
  </svg>
}

view Meadow() {
  <div class="meadow">
    <svg viewBox="0 0 1000 700" preserveAspectRatio="xMidYMin slice">
      <path class="hill-1" d="M 0 60 Q 220 10 480 56 T 1000 40 V 700 H 0 Z"/>
      <path class="hill-2" d="M 0 120 Q 260 170 540 122 T 1000 140 V 700 H 0 Z"/>
      <path class="hill-3" d="M 0 240 Q 300 180 600 236 T 1000 220 V 700 H 0 Z"/>
      <g transform="translate(770 56)">
        <path class="wall" d="M -20 0 V -20 L 0 -32 20 -20 V 0 Z"/>
        <path class="timber" d="M -27 -17 L 0 -34 27 -17 M -20 -13 H 20"/>
        <path
          class="door"
          d="M -4 0 V -9 H 4 V 0 Z M -15 -4 V -9 H -9 V -4 Z M 9 -4 V -9 H 15 V -4 Z M -3 -18 V -24 H 3 V -18 Z"
        />
      </g>
      for i, fir in firs key i {
        <path
          class="fir"
          transform="translate({fir.x} {fir.y}) scale({fir.size})"
          d="M 0 -44 L 9 -28 H 5 L 13 -15 H 8 L 16 -3 H 2 V 2 H -2 V -3 H -16 L -8 -15 H -13 L -5 -28 H -9 Z"
        />
      }
    </svg>
  </div>
}
