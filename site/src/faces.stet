// The player and the teacher, as round faces.
import ./voice { Singer, Vowel }

// Half the width and half the height of the mouth.
table mouth_size(vowel: Vowel) -> (F64, F64) {
  :ah => (7.0, 8.0)
  :oh => (5.0, 6.5)
  :ay => (8.0, 4.5)
  :oo => (3.2, 3.6)
  :ee => (9.0, 2.6)
}

pub view Mouth(vowel: Vowel) {
  <ellipse class="mouth" cy="10" rx={mouth_size(vowel).0} ry={mouth_size(vowel).1}/>
}

pub view Face(singer: Singer, is_singing: Bool, is_teacher: Bool = false) {
  <svg class="face {singer.register.name}" viewBox="-40 -40 80 80" aria-hidden="true">
    if is_singing { <circle class="halo" r="32"/> }
    if is_teacher {
      <path class="braids" d="M -21 2 q -9 12 -5 27 M 21 2 q 9 12 5 27"/>
    }
    <circle class="skin" r="22"/>
    <circle class="cheek" cx="-14" cy="6" r="4.5"/>
    <circle class="cheek" cx="14" cy="6" r="4.5"/>
    if not is_singing {
      <path class="eyes" d="M -8 -4 v 1 M 8 -4 v 1"/>
      <path class="line" d="M -6 9 q 6 6 12 0"/>
    } else if singer.register == :chest {
      <path class="line" d="M -12 -4 q 4 4 8 0 M 4 -4 q 4 4 8 0"/>
      <Mouth vowel={singer.pose.vowel}/>
    } else {
      <path class="line" d="M -12 -2 q 4 -6 8 0 M 4 -2 q 4 -6 8 0"/>
      <Mouth vowel={singer.pose.vowel}/>
    }
    if is_teacher {
      <Hair/>
    } else {
      <Hat/>
    }
  </svg>
}

view Hair() {
  <path class="hair" d="M -24 2 A 24 25 0 1 1 24 2 Q 16 -10 0 -15 Q -16 -10 -24 2"/>
  <path class="petals" d="M 10 -19 h 12 M 13 -24 l 6 10 M 19 -24 l -6 10"/>
  <circle class="pollen" cx="16" cy="-19" r="2.4"/>
}

view Hat() {
  <g class="hat">
    <path class="feather" d="M 9 -19 Q 12 -36 27 -39 Q 24 -24 9 -19"/>
    <path
      class="felt"
      d="M -27 -11 Q -20 -17 -16 -18 L -11 -33 Q 0 -29 9 -34 L 16 -18 Q 21 -17 27 -12 Q 0 -8 -27 -11"
    />
    <path class="band" d="M -16 -18 Q 0 -15 16 -18"/>
  </g>
}
