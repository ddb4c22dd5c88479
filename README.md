# Learning to Yodel

This web page teaches you to yodel with a synthesized voice. The voice has a low *chest* register and
a high *head* one, and the break between them is drawn as a cliff on a mountain. Going up, the voice
flips at the cliff's top, and coming down, at its foot. Each flip is a *crack*, and cracks in the
right places make a yodel.

Resi, the teacher, sings a short *call*, and you sing it back. After her six lessons comes a village
fair, where you sing whole songs with a band, and then a valley, where you sing freely to an echo.

## Run it, and answer a first call

Run this in the project's folder, and open http://127.0.0.1:8080.

    stet run

1. Press "Listen". Resi sings "yo" on C4, "lo" on E4 and "ho" on C5.
2. Press the mouse button on "yo", and keep it down for half a second.
3. Still holding it, move quickly to "lo" and then to "ho", and stay half a second on each. The voice
   cracks as you pass the top of the cliff.
4. Let go. You get three stars, and this report.

       100 / 100
       Notes 3 of 3 in tune 100%
       Cracks 1 of 1 landed 100%

| To | Do this |
|-|-|
| Sing | Hold the left mouse button, a finger or Space on the mountain. |
| Glide | Move up and down, or use the arrows. With Shift they leap a sixth. |
| Choose a vowel | Press A, S, D, F or G, for ah, oh, ay, oo or ee. |
| Choose the effort | Press 1, 2 or 3, for soft, easy or belt. |
| Listen, get a new call, or hear yours sped up | Press L, N or M, except during a breath or a song. |
| Move a lesson's call lower or higher | Press J or K. |

A key counts as the letter or digit that's printed on it, with or without Shift.

## What is proved and what is only tested

The heart of the game is proved for every input: when the voice flips, which tones and cracks are heard,
and what they score. Under "The rules", the lists headed "These are proved" say just how much. Hearing a
breath, judging it as in a lesson and running the synthesizer are also proved never to crash.

Whatever isn't called proved is only tested. That includes all of the page itself: that it hands your
presses to the rules at the right times, draws and plays what they give, and shows and saves the score
that was judged. "How it's tested" says how far those tests go.

## The rules

A *breath* is all that's sung from pressing to letting go. A *step* is the distance from one tone of
the scale, which is C major, to the next.

### The voice

The pointer leans toward the tones, and glides between them. A breath lasts up to 30 seconds. It
starts in chest unless it's above the cliff, and its start isn't a crack.

A playback is sped up to 280 ms a syllable on average, but never over four times, and is never slowed
down. It counts the notes, or the stretches between cracks if there are more of those.

**These are proved.**

- The singer is in exactly one register at a time. At every moment of a breath, it's chest below the
  cliff and head above it. On the cliff, it's whichever it was before.
- Holding the pitch, the vowel and the effort steady never causes a flip. After a flip, it takes a
  new vowel, a new effort or a move of over two steps to flip back.
- Only the vowel and the effort move the cliff. A more closed vowel lowers it, and more effort raises
  it and makes it taller. How far is only tested.
- At any moment, a playback has the same pitches, vowels, efforts and cracks as the breath had by
  then, and in the end it's the very same breath.

### Hearing

A note's pitch is its average over the time that it was held.

**These are proved.**

- Every flip is heard as one crack, whether a pitch, a vowel or an effort made it, and nothing else is.
- The notes that are heard are the tones that were held for a fifth of a second in one register, in
  order, and each crack falls after the notes that had been heard by then. The same tone twice running
  is one note, unless the voice cracked in between.
- A note starts when the first hold that made it a note began.
- A note is heard on the tone that was held, and a breath that's exactly in tune is heard as in tune.

### Lessons and their calls

No lesson is locked. A reply is one breath, and after each one that's scored, the vowel and the effort
go back to the call's first. Each lesson's best score is kept in the browser.

"Lower" and "Higher" move the call one step, for practice. They don't work during a breath, but do
while Resi sings or a playback runs. The cliff stays where it is, so the cracks may change.

- Resi sings the moved call at once, and a caption says how far it has moved, as in "2 steps lower".
  The last reply and its score go, and the vowel and the effort go back to the call's first.
- A button that can't move the call any further is disabled, and its key does nothing.
- A reply to a moved call is marked, scored and advised on as usual, but never changes a best. Its
  report says "Practice: not saved". A call that's been moved back counts again.
- If a moved call has no crack, Resi says "Moved here, the call stays in chest and has no crack." in
  place of her teaching, and after a perfect reply. She never praises its cracks, the report says
  "none to land", and a reply with none gets full marks for cracks.
- "Listen" and further replies keep the move. "New call", another tab or a reload forgets it.

**These are proved.**

- Every call, moved or not, is within the singer's range of G3 to G5, and each of its notes is exactly
  on a tone. Making a call never fails.
- A call cracks just where your own voice would, on the same notes, vowels and efforts.
- A call can move a step unless it's gone two that way already, or has a note at that end of the range.
- Every note moves by just the steps in the caption, and keeps its vowel and effort.
- A move can always be taken back, and that gives exactly the call that it was, cracks and all.
- A lesson's score can only be recorded along with a call that isn't moved. It's only tested that the
  score was earned on that call, and not before a move.

### Scoring

Half of a score is for notes, and half for cracks. Vowels and effort aren't judged, so any way of
placing a crack is fair. Nor is rhythm, in a lesson. Stars come at 60, 80 and 95.

The marks on the mountain, the report and Resi's advice all follow one alignment of the reply with the
call. If too few right notes have lowered a score, the report says so, and each half still shows its
own percentage.

**These are proved.**

- A reply is aligned with its call in order, and each crack is matched at most once, on both sides. A
  crack *lands* only if it goes the same way as the call's, and falls on the same side of every matched
  note. Its height doesn't matter.
- The notes are paired for the most points in all. A pair has 1 point for being a pair, up to 100 marks
  for its tuning, and 20 points if both are in the same register. Tuning gets full marks within a fifth
  of a step, falling evenly to none a whole step away.
- Of the pairings that tie, one is taken under which the most cracks land, and that many are paired.
- A tie that's left goes to the earliest pairing of the notes, and then to the earliest of the cracks.
  Where two pairings first differ, the earlier one pairs the earlier item of the call, or else of the
  reply.
- The half for notes is their marks, averaged over the call's notes, less 6 for each extra note. The
  half for cracks is the share that landed, of those that landed, were missed or strayed.
- The score is the average of the halves. But a star takes at least half of the call's notes on the
  right tone, such as 2 of 3, 2 of 4 or 3 of 5, and with fewer the score is at most 59. A note counts if
  the one that's paired with it is nearest to the same tone, in tune or not, and in either register.
  Extra notes make no difference to that.
- A reply that's heard as just the call scores 100, even with each note a fifth of a step out. No other
  tune does, and nor do any other cracks.
- Singing a call back in an ideal breath scores 100, if the call has no note twice running in one
  register. Such a breath jumps to each note, vowel and effort in one instant, and doesn't move, even
  sideways, for a fifth of a second or more until the next. It's only tested that a real hand, which
  slides, glides and presses its keys early or late, can score 100.
- Three stars take every crack and no stray one, in a call of up to eight cracks.
- A reply with no notes earns no star. If the call has a crack, nor does a reply with no cracks, or a
  breath that's held steady.

### The village fair

There are three waltzes of four lines each. Cowbells is all on an easy oh, but no line of Edelweiss or
Chamois cracks rightly on just one vowel and effort. The paces are Stroll, Walk and Dance, at 900, 600
and 450 ms a beat. The fair starts on Cowbells at Walk. With no song running, the mountain shows the
first line to practice on, and singing is free and unscored.

The band's first beat comes a quarter of a second after "Start", so that the speaker isn't late. After
an opening bar, each line has Resi's three bars of three beats, a bar's rest in which the mountain
counts "3, 2, 1", your three bars, and another bar's rest. The band, the marker and the judging agree
within 50 ms, even after the page stalls.

- Your *turn* is your three bars and both rests. It opens on the line's first vowel and effort.
- A *try* is a breath that's let go before your first beat. It sounds, gets no marks, and leaves the
  vowel and the effort as they are. There can be any number.
- A note on the right tone that lost marks for time says "early" or "late", going by the note that's
  paired with it. A line's marks stay on the mountain until Resi begins the next. The last line's stay
  until you sing, start or pick again.
- At the end, Resi advises on the worst line. If none of its notes was missed, and Time is below both
  Notes and Cracks, she names the first of the notes that lost the most marks for time. Otherwise she
  advises as in a lesson. A line with no reply shows 0 for everything, and she says that she didn't
  hear its first note.
- A best is saved for each song at each pace. Each song shows its stars at the pace that's picked, and
  each pace the picked song's.
- "Stop", picking another song, pace or tab, or leaving the window abandons the song and saves nothing.
  Picking what's picked already doesn't. Opening the help ends a breath, but not a song.
- A stall counts in full, and every press, move, key and release counts from when it was made, with
  any mix of mouse, fingers and keys. Within one millisecond, a pointer counts ahead of a key. In a
  lesson, a stall only counts as a moment.

**These are proved.** Their times are by the song's own clock.

- Every line is within the singer's range, and has five to eight notes in nine beats, and a crack.
- Resi's own singing of every line, as it's drawn, scores 100 at every pace. Her sound is made
  separately, and it's only tested that it has the same notes on the same beats.
- A press starts a breath just when it's in a turn that has no reply and no breath under way. Any
  other press starts none, however long it's held.
- A turn takes at most one reply, which lies wholly within it and is never replaced.
- A try is never a reply. It leaves the turn open, and every reply as it was.
- Any other breath that holds a note becomes its turn's reply, from its press. That's only partly
  proved for one that's cut off by the turn's end. It's only tested that a song's breath follows your
  pitch, vowel and effort, and keeps all that you sang.
- Each of a line's notes gets marks for time from the sung note on its tone that starts nearest its
  beat, however they were paired. They're 100 within a fifth of a beat, and fall evenly to 0 at half a
  beat. *Time* is their average.
- A line scores what its reply would in a lesson, times (100 + Time) / 200, or 0 with no reply. So
  Time can only cost, and a line scores 100 only if every note has full marks for it. A song scores
  the average of its lines. All of these round down.
- The worst line is the one with the lowest score, and the earliest of those.
- Resi only advises on timing if each of the line's notes is paired with one on the same tone.
- A song follows from its recorded presses, moves, keys and releases alone, in the order of their
  times. Neither the frames that were drawn nor the order in which they were reported can change it,
  unless one hand made two in a millisecond. It's only tested that the page records each with its own
  time and place, that it takes effect at that time, and that the saved best waits for them all.
- Recording a score, for a lesson or for a song at one pace, never lowers its best or changes any other.

### The valley

Arriving in the valley, by any way, sets an easy oh. After that, your choices stay from breath to
breath. None of this is proved.

### The screen and the sound

In any window that's at least 640 wide and 340 high, such as a phone on its side, the whole mountain
and all eight buttons show together. The mountain is at least 240 pixels high, and each button at least
32 each way. In a low window, Resi and the score scroll by themselves beside it. At the fair, "Start"
brings the mountain and the buttons back if they've been scrolled away.

The mountain stays put under a held pointer. "Lower" and "Higher" are on a phone's screen, upright or on
its side, and don't move the mountain. While a call is moved up past E5, the name of the sung note shows
at the foot of the mountain, out of the call's way.

A cliff's label never overlaps a note. It moves to the other side of its edge, or along it, and is left
out if there's no room. The spot that's chosen is proved clear of every note, but by sizes that are
copied from the styles, so what's drawn is only tested.

If the page can't play sound, it says so, and the game can still be played. A browser only allows sound
once a finger has been lifted, so a touch screen shows "Tap once for sound" until sound is allowed or
that notice takes its place. The request blocks no touch, hides no note of an unmoved call or a song,
and doesn't move the mountain.

## Known limits

**Browsers and sound**

- Stet's pages are experimental, and this one has only been tried in Chromium, at its usual size of
  text. No real touch screen was tried.
- The sound needs https or localhost. Nobody has judged it, or the songs, by ear.
- The speaker's delay is allowed for as the browser reports it, but no real speaker or wireless
  headphones were tried.
- A playback's sound follows the screen's frames. At four times the speed, a flick over the cliff and
  back in under a fifteenth of a second may be drawn but not heard.
- The valley's band plays on in a hidden tab, though all other sound stops.
- A letter's key that types an ASCII sign with Shift isn't known by its mark. So on an Arabic layout,
  D and F choose nothing while Shift is down.

**Playing**

- About a tenth of the moved calls in the last two lessons miss three stars if the keys are early, or
  else if they're late.
- Resi calls the first stray crack "one crack more than I did", however many the report counts.
- After "Stop", the vowel and the effort stay as they were, and may not be the first line's.
- The marks of a reply that runs to the end of its turn aren't seen, unless it's the last line.
- A cliff's label can cover the hint under a note, as it does the "F oo" of Edelweiss's third line in
  a window of 830 by 600.
- In a window as low as 640 by 340, the notice that the page can't play sound can push the name of the
  sung note up over a moved call's hint.

**Stalls in a song**

- A browser merges the moves that are made during a stall. Chromium gives each of them back, but only
  on https or localhost. Elsewhere, or in a browser with no `getCoalescedEvents`, only the last one
  counts, so the notes before it are lost. A browser that rounds its time stamps rounds the singing too.
- If a song ends in a stall, its best is saved once the page has been awake for a fifth of a second
  since its score last changed. Singing that's reported later still mends the score and can raise the
  best, but can't lower it. Closing the page in that moment saves nothing.
- "Stop", the other choices and leaving the window act when the page hears of them. So in a stall over
  a song's end, they may abandon a song that had ended, or be too late for one that hadn't.
- A key goes to whatever has the focus when it's reported. After a stall, that can be before a finger's
  earlier tap has moved the focus, which matters for Space and the arrows.

## Working on the code

    stet run --watch    # serves the page, and follows your edits
    stet prove          # proves the claims
    stet test --scripts # runs the tests and the scripts, which need Chromium
    stet release        # writes the site to site/dist

The code is in site/src, where a crack is also called a *break*.

| Part | Files |
|-|-|
| The voice | scale, voice, breath, gesture |
| Calls and judging | lessons, call, exercise, phrase, align, judge, answer, advice, progress |
| Songs and their time | songs, line, pace, timing, scorecard, performance, recording, recital |
| What the proofs check against | listener for hearing, marking for judging and timekeeping for time, with lemmas in proofs/ |
| Sound | timbre, throat, echo, chimes, band, conductor, synth, and speaker, which joins them to the browser |
| Input | pointer, keyboard |
| State | studio for who is singing, places for where, school, fair and valley for each place, and bests for what's saved |
| Views | app, stage, scenery, notation, faces, controls, panel, report, bandstand, results, help |
| What the views draw from | display, and layout, labels, trail and stage_size for their geometry |

The pointer and the keyboard send gestures to the studio. In a song, a `Recital` times each by the
page's clock and adds it to a `Recording`, from which the `Performance` is worked out. Each place fills
in a `Display`, and places.stet picks the one that the stage, the panel and the speaker read.

The spec functions, the slow models, and the figures in claims and tests are kept apart from the code
on purpose, so that one slip can't change both. Don't merge them, however alike they look.

The page uses Stet's look, icons, tabs, dialog and shortcuts. Space and the arrows are handled by hand,
since widgets/shortcuts doesn't hear a key being let go, and the arrows belong to the mountain alone.
A song's results are a plain table. extra/data_table brings an opt-out from the checks against injected
text, even with headers and rows of our own, and package.stet refuses that opt-out.

### How it's tested

The tests of the rules share helpers.tests, and the page tests share player.tests. The scripts in
site/test play the built page through support/tab.mjs, on the staged clock in support/clock.js.

- Every call of the lessons is tried, moved or not. Resi's own singing of it, glides and all, scores
  100, and it has no note twice running in one register. Her words are tried on every call that has no
  crack, and each of those stays in chest.
- Every unmoved call has a crack, and all of its cracks land if it's traced exactly, whichever notes
  are hurried. In the last three lessons, tracing just the tune on an easy oh can't get three stars.
- Every unmoved call, and every line, gets three stars for notes and cracks with the keys a little
  early or late.
- screens.tests tries 99 windows, with a mouse and with an emulated touch screen, in a lesson and at the
  fair. labels.tests tries four.
- The synthesizer's pitch, loudness, vowels, cracks, echo and band are measured from its samples.
- sound.mjs records what reaches the browser's output: your pitch and register, Resi, a playback, the
  bells, the echo and the band.
- no_sound.mjs tries plain http, no Web Audio, a browser that refuses, and a synthesizer that doesn't
  load. All but the first are staged by changing the browser's API.
- fair.mjs compares the band with the marker in real time, after freezing the page or holding its sound
  back. It goes by the middle one of several beats, since a busy machine drops some sound.
- freeze.mjs and any_freeze.mjs check that a freeze changes no marks, score or best, under a mouse,
  keys and emulated fingers.
- hands.mjs tries the keys as other countries' keyboards report them.
