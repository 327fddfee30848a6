# Reviews

## 2027-01-09, at bd68a99

Three bugs, each seen on the page in Chromium. Each starts on a fresh page, and times are seconds of flight.

### 1. The reel alone can crash a climber

- **Input:** after 1 s, choose Fresh and set "Line to let out" to 10. Wait 64 s, and set it to 20. A second
  later set it to 10, and 4 s after that to 20. Touch nothing else.
- **Right answer:** it stays up. The owner decided that a climber survives any reeling in any breeze, if its
  flyer stands and calls up no gust (README.md, "What was decided").
- **What it did:** "Down in the grass" about 4 s after the last move, with Aloft at 74 s, on 14 lengths.
- **A second input,** from the same start: 10 for 41 s, 20 for 1 s, 10 for 4 s, 20 for 4 s, 10 for 4 s, 20 for
  2 s, and then 10. It's down with Aloft at 59 s. In the rules alone, this still crashed in 131 of 200 tries
  with every move up to 0.1 s early or late.

The timing has to be unlucky: 3,000 random flights of reeling in one breeze all stayed up, and it took a search
to find these. That search found no crash in Steady or Light, though in Light the rim came within half a
meter of the grass. When the breeze was changed too, on short lines, 10 of 2,000 random flights crashed.

### 2. On a large phone held sideways, Pause and Hum are hidden under the grass

- **Input:** open the page at 915 by 412 or 932 by 430, with a touch screen, and tap the middle of Pause or Hum.
- **Right answer:** all five of the sky's buttons can be seen and pressed, as they can at 844 by 390. A phone
  has no other way to pause or to turn on the hum.
- **What it did:** neither tap did anything. At 915 by 412 the strip with pace and breath covers all of Hum,
  and all but the top 5 pixels of Pause. At 915 by 356, as with a browser's bar showing, it covers Slow and Pause.

### 3. A kite that's "Down in the grass" can fly 7 m up

- **Input:** choose Nodder and 10 lengths, in Steady wind. Launch by hand, wait 3 s, and Run. Press nothing more.
- **Right answer:** a kite that's down stays down. The owner accepted "a small hop", and no more.
- **What it did:** the rim touches after 11 s of running, and the kite then sails up over the flyer's head for
  about 3 s. Height reads 5, 6 and 7 m while the mood is "Down in the grass", the close-up shows it lying on
  its shadow, and "Launch again" covers it in the sky.

In the rules alone, 140 of 1,009 crashes, over many trims, lines, winds and paces, threw the whole kite more
than 2 m clear of the grass, with no tug. A Rascal in Fresh, flown as above, reaches 8 m. With the flyer
standing, a kite with no tail and the deepest bow reaches 5 m after "Launch again" on 10 lengths in Fresh.

### For the owner to decide

- **How far may the line stretch?** README.md only calls it springy. Choose Soarer, Fresh and 40 lengths, Launch
  by hand, wait 3 s, and Run. After 21 s, Height reads 102 m, on a line that's 40 m long at rest.
- **Should the page say when a flight has stopped counting as windless?** This goes with README.md's open
  question. In Still, Launch by hand, press G, wait 7 s, and Run. The gust was over before the friend let go,
  yet the flight lasts 35 s and adds nothing to Best windless, and nothing on the page says why.

### Also tried, with nothing found

- **On the page:** Gust by Space, G and Shift+G, and after each launch; two launches in a row; the record through
  a gust and later launches; the new advice; a hidden tab; drags that end off their canvas; the arrows after a
  slider; and nine other sizes of window.
- **In the rules:** gusts and changes of knot at many moments while the kite is held (50 N at most); a minute of
  tugging at a fallen kite, in nine rhythms; an hour of a climber left alone, on six lines in each breeze; and
  3,000 random flights with runs, pulls and gusts, in which nothing blew up or left the picture.
