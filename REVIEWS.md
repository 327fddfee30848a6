# Reviews

All five bugs below have since been fixed, and README.md has the owner's answers to the questions.

## 2027-01-09, at bd68a99

Three bugs, each seen on the page in Chromium. Each starts on a fresh page, and times are seconds of flight.

### 1. The reel alone can crash a climber

- **Input:** after 1 s, choose Fresh and set "Line to let out" to 10. Wait 64 s, and set it to 20. A second
  later set it to 10, and 4 s after that to 20. Touch nothing else.
- **Right answer:** it stays up. The owner decided that a climber survives any reeling in any breeze, if its
  flyer stands and calls up no gust (README.md, "What was decided").
- **What it did:** "Down in the grass" about 4 s after the last move, with Aloft at 74 s, on 14 lengths.
- **A second input,** from the same start: 10 for 41 s, 20 for 1 s, 10 for 4 s, 20 for 4 s, 10 for 4 s, 20 for
  2 s, and then 10. It's down with Aloft at 59 s. In the rules alone, this still crashed in 131 of 200 tries
  with every move up to 0.1 s early or late.

The timing has to be unlucky: 3,000 random flights of reeling in one breeze all stayed up, and it took a search
to find these. That search found no crash in Steady or Light, though in Light the rim came within half a
meter of the grass. When the breeze was changed too, on short lines, 10 of 2,000 random flights crashed.

### 2. On a large phone held sideways, Pause and Hum are hidden under the grass

- **Input:** open the page at 915 by 412 or 932 by 430, with a touch screen, and tap the middle of Pause or Hum.
- **Right answer:** all five of the sky's buttons can be seen and pressed, as they can at 844 by 390. A phone
  has no other way to pause or to turn on the hum.
- **What it did:** neither tap did anything. At 915 by 412 the strip with pace and breath covers all of Hum,
  and all but the top 5 pixels of Pause. At 915 by 356, as with a browser's bar showing, it covers Slow and Pause.

### 3. A kite that's "Down in the grass" can fly 7 m up

- **Input:** choose Nodder and 10 lengths, in Steady wind. Launch by hand, wait 3 s, and Run. Press nothing more.
- **Right answer:** a kite that's down stays down. The owner accepted "a small hop", and no more.
- **What it did:** the rim touches after 11 s of running, and the kite then sails up over the flyer's head for
  about 3 s. Height reads 5, 6 and 7 m while the mood is "Down in the grass", the close-up shows it lying on
  its shadow, and "Launch again" covers it in the sky.

In the rules alone, 140 of 1,009 crashes, over many trims, lines, winds and paces, threw the whole kite more
than 2 m clear of the grass, with no tug. A Rascal in Fresh, flown as above, reaches 8 m. With the flyer
standing, a kite with no tail and the deepest bow reaches 5 m after "Launch again" on 10 lengths in Fresh.

### For the owner to decide

- **How far may the line stretch?** README.md only calls it springy. Choose Soarer, Fresh and 40 lengths, Launch
  by hand, wait 3 s, and Run. After 21 s, Height reads 102 m, on a line that's 40 m long at rest.
- **Should the page say when a flight has stopped counting as windless?** This goes with README.md's open
  question. In Still, Launch by hand, press G, wait 7 s, and Run. The gust was over before the friend let go,
  yet the flight lasts 35 s and adds nothing to Best windless, and nothing on the page says why.

### Also tried, with nothing found

- **On the page:** Gust by Space, G and Shift+G, and after each launch; two launches in a row; the record through
  a gust and later launches; the new advice; a hidden tab; drags that end off their canvas; the arrows after a
  slider; and nine other sizes of window.
- **In the rules:** gusts and changes of knot at many moments while the kite is held (50 N at most); a minute of
  tugging at a fallen kite, in nine rhythms; an hour of a climber left alone, on six lines in each breeze; and
  3,000 random flights with runs, pulls and gusts, in which nothing blew up or left the picture.

## 2027-01-09, a second review, at 8fee77e

The program is as it was at bd68a99, so the three bugs above still stand. This review looked elsewhere, mostly at
fingers and the mouse, and found two more. Each was seen on the built page in Chromium, from a fresh page. Touches
were Chromium's emulated ones, and no real phone was tried.

### 4. On a phone, scrolling the controls changes the trim or the line

- **Input:** at 390 by 800, with a touch screen, scroll until the Tail slider shows. Put a finger on its track, at
  the left end and away from its thumb, and swipe 100 pixels straight up, to scroll on to the winds.
- **Right answer:** the page scrolls, and Tail still says "5 ribbons". A scroll isn't a choice of trim. README.md
  says so of the knot: a drag "that's interrupted, as by a scroll, puts it back where it was". The close-up does that.
- **What it did:** the page scrolled, and the whole tail was cut off. Tail said "none", and the steady climber
  began swooping. The same swipe, 340 pixels from the screen's left edge, took Bridle knot from 0 to 17 cm toward
  the tail, Bow from 5 to 46 cm, and "Line to let out" from 20 to 38. Swiping down does it too.

It's easily met. Only the bottom 308 pixels of that screen scroll, each slider spans nearly their whole width, and
all four lie on the way to the winds. Nothing brings back a trim that was set by hand.

### 5. A tooltip covers the sky's buttons, and swallows the click that's meant for one

- **Input:** at 1280 by 800, rest the mouse on Gust for half a second without clicking. Move it straight down to the
  middle of Pause, wait, and click.
- **Right answer:** the flight pauses.
- **What it did:** nothing. "Call up a gust, once in ten seconds" hid nearly all of Slow and Pause, stayed there while
  the mouse was on it, and took the click. A second click worked. A click is lost in the same way from Tug to Slow,
  and from Pause to Hum. At 1024 by 768, where the buttons are a column of icons that only their tooltips explain,
  it's lost from each button to the next, as from Tug to Gust.

### For the owner to decide

- **Should a second finger be able to press a button?** While one finger is dragging on the sky, another's tap on
  Run, Gust, Pause, Launch by hand, a trim or a wind does nothing. That's usual for a web page, but a flyer on a phone
  has to let go of a pull to change pace, and one at a keyboard doesn't.
- **Should "let out more line" be the advice for calming every kite?** README.md gives it under "Calm it". Wait 20 s,
  choose Rascal, wait 14 s, and ask for 40 lengths: it's down with Aloft at 51 s, and left alone it's still up at 93 s.
  In the rules alone, that crashed a Rascal in Steady at 35 of 60 moments. You allowed the reel to crash this trim,
  so it may be just the advice that needs a warning.
- **Does the climber's promise cover a flyer who pulls?** As it's worded, it only asks that the flyer stand and call
  up no gust. Ask for 10 lengths at once, wait 33 s, hold ↓ for 3 s and let go: it's down with Aloft at 42 s. In the
  rules alone, that pull crashed it at 13 of 90 moments on 10 lengths, over the three breezes, and at none on 12, 15
  or 20. A single tug never did.

### Also tried, with nothing found

- **On the page:** the hum's real signal, which stops in a pause, when it's turned off and when no air passes; G with
  Caps Lock; tooltips after a tap; "Launch again" on a much longer line; dark mode; whether the gauges fit at four
  sizes of touch screen; and ten minutes of walking, in under 4 MB of heap.
- **In the rules:** a Soarer asked for 40 lengths at 1,260 moments, which always stayed up and had them within 113 s;
  a climber launched again on every line in each breeze, and then left alone or reeled to either end; a change of
  breeze at 2,400 mixes of moment and line; 270 windless flights that ended in standing or walking, each of which
  came down and lay still; and each preset on three lines in each breeze, in which the kite's middle never went under
  the sky's buttons at 390 by 800.
