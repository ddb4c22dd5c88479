# Learning to Yodel

A web page on which you steer a synthesized voice over the break between chest and head register,
and place its cracks so that they make a yodel. The break is drawn as a cliff. Going up, the voice
flips at the cliff's top, and coming down, at its foot.

Resi, the teacher, sings a short call. Press on its first note, trace the rest in one breath, and let
go to be scored. There are six lessons, then a village fair where whole songs are sung in time with a
band, and then a valley for singing freely, with an echo.

| To | Use |
|-|-|
| Sing | Hold the pointer, a finger or Space on the mountain |
| Glide | Move up and down, or use the arrows. With Shift they leap a sixth |
| Choose a vowel, which moves the cliff | A S D F G, for ah, oh, ay, oo and ee |
| Choose the effort, which raises the cliff and makes it taller | 1 2 3, for soft, easy and belt |
| Listen, get a new call, or hear your own sped up | L, N and M, except during a song |
| Move a lesson's call a step lower or higher | J and K, except during a breath |

    stet run --watch    # serves it at http://127.0.0.1:8080
    stet prove
    stet test --scripts # the page tests and the scripts need Chromium
    stet release        # writes the site to site/dist

In any window that's at least 640 wide and 340 high, such as a phone on its side, the whole mountain
and all eight buttons show together. The mountain is at least 240 pixels high, and each button at
least 32 each way. In a low window, Resi and the score scroll by themselves beside it. That goes for
the fair too, where "Start" brings the mountain and the buttons back if they've been scrolled away.

Stet's pages are experimental, and this one has only been tried in Chromium. Its sound needs https or
localhost, and it says so if it can't play any. A browser only allows sound once a finger has been
lifted, so a touch screen shows "Tap once for sound" on the mountain until then.

## The rules that it keeps

These are proved, for every input, except where a rule says that a part is only tested. They share one
gap. It's only tested that the page hands your presses to the rules at the right times, draws and
plays what the rules give, and keeps your bests in the browser.

A *breath* is all that's sung from pressing to letting go. A *crack*, or *break*, is a flip between
chest and head voice. A *step* is the distance from one tone of the scale to the next.

**The voice**

- **The singer is in exactly one register at a time.** At every moment of a breath, it's chest below
  the cliff and head above it. On the cliff, it's whichever it was before.
- **Holding steady never causes a flip.** While the pitch, the vowel and the effort stay the same, so
  does the register. After a flip, it takes a new vowel, a new effort or a move of over two steps to
  flip back. That the mountain stays put under a held pointer is only tested.
- Only the vowel and the effort move the cliff. A more closed vowel lowers it, and more effort raises
  it and makes it taller. How far is only tested.
- **A playback is the breath that was sung.** At any moment it has the same pitches, vowels, efforts
  and cracks as the breath had by then, and in the end it's the very same breath. The clock that
  speeds it up is only tested. Its sound follows the screen's frames, so at four times the speed, a
  flick over the cliff and back in under a fifteenth of a second may be drawn but not heard.

**Calls**

- **Every call is within the singer's range,** G3 to G5, and each of its notes is exactly on a tone of
  the scale. Making a call never fails.
- A call cracks just where your own voice would, on the same notes, vowels and efforts. That Resi's
  glides between those notes add no crack is only tested, for every call.
- **A moved call is the same tune.** Every note has moved by just the number of steps in the caption,
  and keeps its vowel and effort.
- **Moving a call and moving it back gives exactly the call that it was,** cracks and all, and a move
  can always be taken back.
- A call can move a step unless it's gone two that way already, or has a note at that end of the
  range. So a moved call is within the range too.
- **No reply to a moved call changes a saved best.** What's proved is that a lesson's score can only
  be recorded along with a call that isn't moved. It's only tested that the score was earned on that
  call, and not before a move.

**Hearing**

- **Every flip is heard as one break, and nothing else is,** whether a pitch, a vowel or an effort
  made it.
- The notes that are heard are the tones that were held for a fifth of a second in one register, in
  order, and each break falls after the notes that had been heard by then. The same tone twice
  running is one note, unless the voice broke in between.
- A note starts when the first hold that made it a note began.
- A note is always heard on the tone that was held, and a breath that's exactly in tune throughout is
  heard as in tune. How sharp or flat any other note is heard, which is its average, is only tested.

**Judging**

- **A reply is aligned with its call in order, and each break is matched at most once,** on both
  sides. A break only counts if it goes the same way as the call's, and falls on the same side of
  every matched note.
- **No equally good pairing of the notes would land more cracks.**
- The best alignment is found, and ties are settled, as "How a reply is aligned" says below. The
  marks for notes and for cracks, and the score, follow from it by the figures that are given there.
- **No reply earns a star with fewer than half of the call's notes on the right tone.** So however
  the notes were paired, a star means that the tones of at least half of the call's notes were heard
  in the reply.
- **A reply that's heard as just the call scores 100,** even with each note a fifth of a step out. No
  other tune scores 100, and nor do any other cracks.
- **Singing a call back scores 100,** but that's proved only for an ideal breath. It jumps to each
  note, vowel and effort in one instant, and doesn't move at all, even sideways, until the next, a
  fifth of a second or more later. A real hand slides along the notes, glides between them, and
  presses a key before or after its leap, and that this can score 100 is only tested. The proof also
  needs a call with no note twice running in one register, which is tested for every lesson's calls,
  moved or not.
- Three stars take every crack and no stray one, in a call of up to eight cracks.
- A reply with no notes earns no star. If the call has a break, nor does one with no breaks, or a
  breath that's held steady.
- Recording a score never lowers the best score of its lesson, or changes any other's.

**Songs**

- **Every line is within the singer's range,** and has five to eight notes in nine beats, and a crack.
- **Resi's own singing of every line scores 100 at every pace.** That's her singing as it's drawn. Her
  sound is made separately, and it's only tested that it has the same notes on the same beats.
- **Time can only cost.** A line never scores more than its reply would in a lesson, and scores 100
  only if each of its notes has one on the same tone that started within a fifth of a beat. Such a
  reply loses nothing for time. The marks, Time, and the scores of a line and a song follow the
  figures under "The village fair".
- **A turn takes at most one reply, and nothing sung outside it counts for its line.** A press starts
  a breath just when it's in a turn that has no reply and no breath under way. A reply lies wholly
  within its turn, and is never replaced. That's by the song's own clock, and it's only tested that
  the band and the marker keep to it.
- **A try never counts for or against a line.** No reply ends before the player's first beat, and
  letting go before it leaves the turn open and every reply as it was.
- Any other breath that holds a note becomes its turn's reply. That's proved for a breath that you end
  by letting go, and only partly for one that's cut off by the end of the turn. It's only tested that
  a song's breath follows your pitch, vowel and effort, and keeps all that you sang.
- **The same gestures at the same times earn the same.** A song follows from its recorded presses,
  moves, keys and releases alone, taken in the order of their times. Neither the frames that were drawn
  nor the order in which they were reported can change it, unless one hand made two in a millisecond.
  It's only tested that the page records each with its own time and place, that it takes effect at
  that time, and that the saved best waits for them all.
- The worst line is the one with the lowest score, and the earliest of those.
- **Resi never blames timing for a wrong note.** She only gives her advice on timing if each of the
  line's notes is paired with one that was sung on the same tone.
- Recording a song's score never lowers its best at that pace, or changes any other song's, pace's or
  lesson's. Nor does a lesson's score change a song's.

Hearing a breath and judging it as in a lesson never crash, and nor does the synthesizer. The rest of
the page has no such proof.

These are only tested.

- Where the stars come, and the rest of the teacher's advice. That she never praises the cracks of a
  call that has none is tried on every such call, and so is that it stays in chest.
- That the page shows and saves the score that was judged, and gives the line about half of the notes.
- That every crack lands if an unmoved call is traced exactly, whichever of its notes are hurried.
- For every call that the lessons can give: it has a break, the teacher's own singing of it scores
  100, and it can get three stars with the keys a little early or late. In the last three lessons,
  tracing just the tune on an easy oh can't.
- For every moved call, that the teacher's own singing of it scores 100. The rest of the line above
  doesn't hold for them all: some have no crack, and about a tenth of those in the last two lessons
  miss three stars if the keys are early, or else if they're late.
- For every line of the last two songs, and each vowel and effort: tracing it on just those gets its
  cracks wrong. Every line can get three stars for notes and cracks with the keys early or late.
- "Early" and "late", the count, the marker, how a turn opens, and that an abandoned song saves nothing.
- That the band and the marker agree within 50 ms, in site/test/fair.mjs. It plays the built page in
  real time, freezes it, and holds its sound back. It goes by the middle one of several beats, since
  a busy machine drops some sound. The speaker's delay is allowed for as the browser reports it, but
  no real speaker or wireless headphones were tried.
- That a freeze changes no marks, score or best, in site/test/freeze.mjs and any_freeze.mjs. They
  freeze the built page under a mouse, keys and emulated fingers, on a staged clock. No real touch
  screen was tried.
- That a cliff's label covers no note as they're drawn, in four windows. The spot that's chosen for
  it is proved clear of every note, but by sizes that are copied from the styles.
- The synthesizer's pitch, loudness, vowels, cracks, echo and band, as measured from its samples.
  Nobody has judged it by ear, or the songs.
- That the sound gets from the page to the speaker. site/test/sound.mjs plays the built page in
  Chromium and records what reaches the browser's output: the player's pitch and register, the
  teacher, a playback, the bells, the echo and the band.
- The notice that the page can't play sound, in site/test/no_sound.mjs. It shows on plain http, with
  no Web Audio, and if the browser refuses or the synthesizer doesn't load, and the game can still be
  played. All but the first are staged by changing the browser's API.
- The request for a tap, on a touch screen that Chromium emulates: it stays until sound is allowed or
  that notice takes its place, blocks no touch, hides no note of any unmoved call or song, and doesn't
  move the mountain.
- That the mountain and the buttons fit together, in 99 windows from 640 by 340 up, with a mouse and
  with a touch screen, in a lesson and at the fair, at the browser's usual size of text.
- That "Lower" and "Higher" are on the screen of a phone, upright or on its side, and don't move the
  mountain.
- All that the page draws, its handling of the pointer, fingers and keys, and the saving of stars.
  site/test/hands.mjs tries the keys as other countries' keyboards report them.

## How a reply is aligned

1. The notes are paired in order, for the most points in all. A pair has 1 point for being a pair, up
   to 100 marks for its tuning, and 20 points if both are in the same register. Tuning gets full marks
   within a fifth of a step, falling evenly to none a whole step away.
2. Of the pairings that tie for the most, one is taken under which the most cracks land, and that many
   cracks are paired.
3. A tie that's left goes to the earliest pairing of the notes, and then, among those notes, to the
   earliest pairing of the cracks. Where two pairings first differ, the earlier is the one that pairs
   the earlier item of the call, or else the earlier item of the reply.

The marks on the stage, the report and Resi's advice all follow that one alignment.

The half of a score that's for notes is their marks, averaged over the call's notes, less 6 for each
extra note. The half for cracks is the share that landed, of those that landed, were missed or
strayed. So a crack's place means between which notes it falls, and not at what height.

The score is the average of the two halves. But a star takes at least half of the call's notes on the
right tone: 2 of 3, 2 of 4, 3 of 5. A note counts if the one that's paired with it is nearest to the
same tone, in tune or not, in either register, and extra notes make no difference. With fewer, the
score that's shown and saved is at most 59. The halves still show their own percentages, and the
report gives the reason if the score was lowered.

## Moving a call

In a lesson, "Lower" and "Higher" move every note of the call one step of the scale, up to two steps
either way from where Resi first gave it. The notes keep their vowels and efforts, and the cliff stays
where it is, so the call cracks wherever the voice now would.

- Resi sings the moved call at once. The last reply and its score go, and the vowel and the effort go
  back to the call's first. The page says how far the call has moved, as in "2 steps lower".
- A button that can't move the call any further is disabled, and its key does nothing. That's at two
  steps, or sooner if a note would leave the singer's range: a call with a G3 goes no lower, and one
  with a G5 no higher. Neither button nor key works during a breath.
- A reply to a moved call is marked, scored and advised on as usual, but never changes a best. Its
  report says "Practice: not saved". A call that's been moved back counts again.
- A moved call may have no crack. Resi then says "Moved here, the call stays in chest and has no crack."
  in place of the lesson's teaching, and after a perfect reply. She never praises its cracks, and the
  report says "none to land". A reply with none gets full marks for cracks.
- "Listen" and further tries keep the move. "New call", another tab or a reload forgets it.

## The village fair

There are three waltzes of four lines each. A line is a call of three three-beat bars, with five to
eight notes and at least one crack. Cowbells is all on an easy oh. No line of Edelweiss or Chamois
cracks rightly on just one vowel and effort. The paces are Stroll, Walk and Dance, at 900, 600 and
450 ms a beat.

After an opening bar, each line goes: Resi's three bars, a bar's rest in which the mountain counts
"3, 2, 1", the player's three bars, and a bar's rest. The band, the marker and the judging agree
within 50 ms, even after the page stalls.

- **A turn** is the player's three bars and both rests. It opens on the line's first vowel and effort.
  Tries aside, its first breath that holds a note is the reply, which ends with the turn at the latest.
  A press after the reply or outside a turn stays silent, however long it's held. L, N and M do nothing.
- **A try** is a breath that's let go before the player's first beat. It sounds, gets no marks or score,
  and leaves the turn open, and the vowel and the effort as they are. There can be any number. A breath
  that's let go on that beat or later counts from its press, with all its notes.
- **Time.** A sung note starts when the first hold that made it a note began. Each of the line's
  notes gets marks from the sung note on its tone that starts nearest its beat, however they were
  paired: 100 within a fifth of a beat, falling evenly to 0 at half a beat. Time is their average. A
  note on the right tone that lost marks says "early" or "late", going by the note paired with it.
- **A line** scores what its reply would in a lesson, times (100 + Time) / 200, or 0 with no reply. A
  song scores the average of its lines. Every step rounds down.
- **At the end** Resi advises on the worst line, the earliest if tied: on timing if none of its notes
  is marked as missed and Time is below both Notes and Cracks, and otherwise as in a lesson. A best is
  saved for each song at each pace.
- **A stall** counts in full, and every press, move, key and release counts from when it was made, with
  any mix of mouse, fingers and keys. Within one millisecond, a pointer counts ahead of a key. In a
  lesson, a stall only counts as a moment. The limits are below.
- "Stop", picking another song, pace or tab, or leaving the window abandons the song and saves
  nothing. With no song running, singing is free and unscored.

In a lesson and at the fair, a cliff's label never overlaps a note. It moves to the other side of its
edge, or along it. If the mountain is so small that there's no room between the notes, it's left out.
It can still cover the hint under a note, as it does the "F oo" of Edelweiss's third line at 830 by 600.

### What a stall can still change

- A browser merges the moves that are made during a stall. Chromium gives each of them back, but only
  on https or localhost. Elsewhere, or in a browser with no `getCoalescedEvents`, only the last one
  counts, so the notes before it are lost. A browser that rounds its time stamps rounds the singing too.
- If a song ends in a stall, its best is saved once the page has been awake for a fifth of a second
  since its score last changed. Singing that's reported later still mends the score and can raise the
  best, but can't lower it. Closing the page in that moment saves nothing.
- "Stop", the other choices and leaving the window act when the page hears of them. So in a stall over
  a song's end, they may abandon a song that had ended, or be too late for one that hadn't.
- A key goes to whatever has the focus when it's reported. After a stall, that can be before a finger's
  earlier tap has moved the focus, which matters for Space and the arrows.

## Where the brief was silent

- A reply is one breath, of up to 30 seconds. A breath starts in chest voice unless it's above the
  cliff, and its start isn't a break.
- A tone is a note once it's been held for a fifth of a second. The pointer leans toward the tones of
  C major, and glides between them.
- Half of a score is for notes, and half for where the reply breaks, as above.
- Vowels and effort aren't judged, so any way of placing a crack is fair, and nor is rhythm in a
  lesson. After each scored try there, the vowel and the effort go back to the call's first.
- Arriving in the valley, by any way, sets an easy oh. After that, the player's choices stay from
  breath to breath.
- A playback is sped up to 280 ms a syllable on average, but never over four times, and is never
  slowed down. It counts the notes, or the stretches between cracks if there are more of those.
- A key counts as the letter or digit that's printed on it, with or without Shift. The limit is
  a key that types an ASCII sign with Shift: on an Arabic layout, D and F choose nothing while it's down.
- The fair starts on Cowbells at Walk. Each song shows its stars at the pace that's picked, and each
  pace the picked song's. With no song running, the mountain shows the first line, to practice on.
  After "Stop", the vowel and the effort stay as they were, and may not be that line's.
- The band's first beat comes a quarter of a second after "Start", so that the speaker isn't late.
- A line's marks stay on the mountain until Resi begins the next, so those of a reply that runs to the
  end of its turn aren't seen. The last line's stay until the player sings, starts or picks again.
- A line with no reply shows 0 for everything, and Resi says that she didn't hear its first note.
  Advice on timing names the first of the notes that lost the most marks.
- Opening the help ends a breath, but not a song. Nor does picking what's picked already.
- Resi's singing and a playback don't count as a breath, so a call can be moved during them.
- While a call is moved up past E5, the name of the note that's sung shows at the foot of the
  mountain, so that it covers none of the call. In a window as low as 640 by 340, the notice that the
  page can't play sound can push it up over a note's hint.
- Resi points out the first stray crack as "one crack more than I did", however many the report counts.
- The valley's band plays on in a hidden tab, though all other sound stops.
- Stars come at 60, 80 and 95. Each lesson's best is kept in the browser, and no lesson is locked.

## The code

It's all in site/src, apart from the scripts in site/test, which play the built page.

| Part | Files |
|-|-|
| The voice | scale, voice, breath, gesture |
| Calls and judging | lessons, call, exercise, phrase, align, judge, answer, advice, progress |
| Songs and their time | songs, line, pace, timing, performance, recording, scorecard |
| What the proofs check against | listener for hearing, marking for judging and timekeeping for time, with lemmas in proofs/ |
| Sound | timbre, throat, echo, chimes, band, conductor, synth, and speaker, which joins them to the browser |
| State | studio, school, fair, keyboard |
| Views | app, stage, scenery, notation, faces, controls, panel, report, bandstand, results, help, with layout, labels and trail for their geometry |

It uses Stet's look, icons, tabs, dialog and shortcuts. Space and the arrows are handled by hand,
since widgets/shortcuts doesn't hear a key being let go, and the arrows belong to the mountain alone.
A song's results are a plain table. extra/data_table brings an opt-out from the checks against injected
text, even with headers and rows of our own, and package.stet refuses that opt-out.
