# Reviews

## 2027-01-09, at 5de0b68

One small bug, in the layout. I found no wrong score and no lost best.

### The bug: the name of the sung note covers a moved call's "soft"

- **Input.** Use a window of 640 by 340, in a browser that shows "This browser won't play sound here"
  (I removed `AudioContext`). In "Belt and hush", press "New call" until the call is C4 G4 C5 E5 C4 G4.
  Then press "Higher".
- **Right answer.** The whole call can be read. README.md says that for a call that's moved up past E5,
  the name of the note goes to the foot of the mountain "so that it covers none of the call".
- **What it did.** "C4 in chest" lies over about half of the "soft" under the fifth note, so that only
  "so" shows. That's the one sign that the effort has to change there. It happens with a mouse and with
  a touch screen. With the sound working, or at 667 by 375, it's clear.

### For the owner to decide

Each of these looks deliberate, but could hurt a learner.

- **Some moved calls have no crack** (64 of 670), and Resi talks as if they had. In "First crack", press
  "Lower" twice for A3 C4 A4, and sing A3 C4 E4 A4, all in chest. It gets 97, three stars and "Good
  cracks!". Should such a move be allowed, and should she say that the crack has gone?
- **41 moved calls punish a key that's early, or else one that's late,** with cracks that Resi didn't
  sing. Nothing on the page says so. None of them punishes both.
- **Trying the first note during the count uses up the turn.** In Cowbells at Dance, hold C4 for 0.3 s
  during "3, 2, 1", and let go. The line scores 5, and the press on its first beat is silent.
- **Resi says "one crack more than I did" however many strayed.** Answer C4 E4 C5 rightly, and then
  flick down and up twice. She says that, beside a report of "4 stray".

### What I tried

All of it was on the released page in Chromium. I didn't listen to the sound or measure it.

- All 187 calls and their 670 moves, against a separate model: the tune, registers, signs and caption,
  and moving back. In six windows, I measured what covers what, and that the mountain stays put.
- 754 random replies, 503 of them to moved calls, mixed with J, K, L, N, M, other tabs and reloads. Every
  score agreed with a search of all alignments, and every saved best with the replies that should count.
- A move straight after letting go, both queued behind a stall, and a second finger on "Lower" that
  lifts after the first.
- Space and the keys with the focus on a tab, a switch, the help, and a button that's disabled or gone.
  Letting go off the mountain, and scrolling under a held pointer.
- Edelweiss in real time with two fingers on a phone's side, for 100. Then again, early and late, for
  80, which left the best alone.
- Two tabs saving in turn, saved text that's cut short, and storage that's full or refused.
- A breath of the full 30 seconds, with 120 notes and 119 cracks, and its playback. Both kept 60 frames
  a second.
