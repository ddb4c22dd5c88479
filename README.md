# Learning to Yodel

A web page on which you steer a synthesized voice over the break between chest and head register,
and place its cracks so that they make a yodel. The break is drawn as a cliff. Going up, the voice
flips at the cliff's top, and coming down, at its foot.

Resi, the teacher, sings a short call. Press on its first note, trace the rest in one breath, and let
go to be scored. There are six lessons, and then a valley for singing freely, with an echo and a band.

| To | Use |
|-|-|
| Sing | Hold the pointer, a finger or Space on the mountain |
| Glide | Move up and down, or use the arrows. With Shift they leap a sixth |
| Choose a vowel, which moves the cliff | A S D F G, for ah, oh, ay, oo and ee |
| Choose the effort, which raises the cliff and makes it taller | 1 2 3, for soft, easy and belt |
| Listen, get a new call, or hear your own sped up | L, N and M |

    stet run --watch    # serves it at http://127.0.0.1:8080
    stet prove
    stet test           # the page tests need Chromium
    stet release        # writes the site to site/dist

Stet's pages are experimental, and this one has only been tried in Chromium. Its sound needs https or
localhost, and it says so if it can't play any.

## The rules that it keeps

These are proved, for every input.

- **The singer is in exactly one register at a time.** A breath is a run of frames with no gap or
  overlap, and each has one register. It's chest below the cliff and head above it, and on the cliff
  it's whichever it was before.
- **Holding steady never causes a flip.** While the pitch, the vowel and the effort stay the same, so
  does the register. And once the voice has flipped, a tremble of up to two steps can't flip it back.
- **A reply is aligned with its call in order, and each break is matched at most once,** on both
  sides. A break only counts if it goes the same way as the call's, and falls on the same side of
  every matched note. That the best such alignment is found is only tested, against a search of them all.
- **Every call is within the singer's range,** G3 to G5. The type of a pitch allows nothing else, and
  making a call never panics.
- A reply with no notes earns no star, and nor does one with no breaks, if the call has any.
- Recording a score never lowers the best score of any lesson.

These are only tested.

- How far each vowel and effort moves the cliff, and which notes and breaks are heard in a breath.
- The figures in a score, and the teacher's advice.
- For every call that the lessons can make: it has a break, the teacher's own singing of it scores
  100, and it can get three stars with the keys a little early or late. In the last three lessons,
  tracing just the tune on an easy oh can't.
- The synthesizer's pitch, loudness, vowels, cracks, echo and band, as measured from its samples.
  Nobody has judged it by ear, and no test follows the sound from the page to the speaker.
- All that the page draws, its handling of the pointer, fingers and keys, and the saving of stars.

## Where the brief was silent

- A reply is one breath, of up to 30 seconds. A breath starts in chest voice unless it's above the
  cliff, and its start isn't a break.
- A tone is a note once it's been held for a fifth of a second. The pointer leans toward the tones of
  C major, and glides between them.
- Half of a score is for notes. Each gets full marks within a fifth of a step and none a whole step
  away, and each extra note costs 6 of that half's 100.
- The other half is for where the reply breaks, which means between which notes and not at what
  height. A stray break counts against it, as a missing one does.
- Rhythm, vowels and effort aren't judged, so any way of placing a crack is fair. After each scored
  try, the vowel and the effort go back to the call's first.
- Stars come at 60, 80 and 95. Each lesson's best is kept in the browser, and no lesson is locked.

## The code

It's all in site/src.

| Part | Files |
|-|-|
| The voice | scale, voice, breath |
| Calls and judging | lessons, call, phrase, align, judge, advice, progress |
| Sound | timbre, throat, echo, chimes, band, synth, and speaker, which joins them to the browser |
| State | studio, school, keyboard |
| Views | app, stage, scenery, notation, faces, controls, panel, report, help, with layout and trail for their geometry |

It uses Stet's look, icons, tabs, dialog and shortcuts. Space and the arrows are handled by hand,
since widgets/shortcuts doesn't hear a key being let go, and the arrows belong to the mountain alone.
