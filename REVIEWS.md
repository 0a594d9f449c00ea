# Reviews

Bugs 1 to 6 below have since been fixed, and README.md has the owner's answers to the questions.

## 2027-01-08, of commit 3922e5d

I found three bugs. No promise of a doorstep was ever broken.

**What I tried.**

- On the full town, without the page: 90 random runs that dragged the river, handed it back and
  turned on switches. Each step was checked for 50,000 poles, dry houses, the river's speed and
  leaping houses, and each flood for its promises. Every run then reached 260 m and came home. I
  also ran 16 years with no house kept and with three, and five years with four to twenty kept.
- On the page, in Chromium: a 260 m flood that fell and rose again, with four switches turned on at
  different times and the poles added up on every frame. Also a double click on the switch, Esc and
  F from it, turning it while the GPU was lost, 150 random steps, the river's controls at 60 frames
  a second, and pictures in ten window sizes.

### Bugs, worst first

**1. Raising the river with the slider's arrow key can turn it back.**

- *Input:* in a new town, leave the seasons running until the rains reach about 108 m. Press → once
  on the River slider, and then press "Let the seasons run". In a page test, that's `wait(75s)` at
  4 frames a second, `set_frame_rate(60)`, `wait(2s)` and `press_in("River", "right")`.
- *Right answer:* the river was rising and was pulled up, so the rains go on. README.md says that a
  river "goes on the way it was pulled, or else the way it was going", and that it can only be too
  late for a switch once the river has begun to fall.
- *What it did:* the slider went from 108 to 109, and the page said "The houses climb down". Once
  handed back, the season was "The ebb", and the river was at 93 m five seconds later. So year 1's
  great flood was called off at 109 m. The page said that they climb down after 7 of 20 such presses
  between 65 and 127 m.
- *It can cost a wish too.* In another run I pressed → eight times from 106 m, each followed by ↑
  and "Let the seasons run", and never asked for a lower river. Nos. 2,000, 4,000, 8,000 and 10,000
  were then told "Too late for this flood", with the river still short of its crest.

**2. On a small phone held sideways, the caption and the toolbar cover the diary and its switch.**

- *Input:* hold the river at 100 m, set it to 0 m, and pause three seconds later. Find no. 5,256
  and turn on its switch. Look at it in windows of 667 × 375, 640 × 360, 667 × 331 and 568 × 320.
- *Right answer:* the entry, the switch and its sentence can be read. The ticket for the diary says
  that all of it works on a phone. The tickets' cases name only 1280 × 720 and 390 × 844, and those
  are fine.
- *What it did:* at all four sizes the caption or the toolbar lies over the entry, so that parts of
  it can't be read. At 667 × 331, which stands for the first phone with a browser's bar showing, the
  caption also covers the switch and its name. At 568 × 320 it hides all of "Too late for this
  flood". In a settled town, 667 × 375 was fine.

**3. It can be "too late for this flood" though the river has never fallen.**

- *Input:* hold the river at 100 m until it has been there for a few seconds. Press ↓, and then ↑ a
  tenth of a second later. Find no. 1 and turn on its switch. It depends on the moment: in one of
  four tries the gauge read 100 m on every frame, and in the others the river did dip.
- *Right answer:* if the river didn't move, the house is promised its doorstep, as it was just
  before. README.md says that too late "can only be once the river has begun to fall".
- *What it did:* with the gauge never off 100 m, it said "Too late for this flood", and "The houses
  climb down".

### For the owner to decide

- **A moment's dip makes it too late for nearly every house.** After one step down to 259 m in year
  1's high water, 9,206 houses have traded their doorsteps away, though nothing has climbed down.
  An upward drag does the same if it starts below the surface, as the river first heads for the
  pointer. One that took a second, from about 70 m to 217 m with the river at 100 m, made it dip to
  97 m, and it was then too late for all six houses that I asked. Should a wish still be granted
  after such a dip?
- **Ten kept houses can stop most of the reshuffling.** In year 1, 7,610 doorsteps change color with
  none kept, and 5,910 with the ticket's three. With every 1,000th house kept it's 1,140, and with
  every 500th it's 692. Over 6,000 houses still move, but mostly within their own color. Is ten
  still "a few"?
- **A year doesn't end if its flood ends by hand.** Take the river down to 0 m in year 1's ebb, let
  the town settle, and hand it back. Year 1 is played again, and the diary has two entries for
  "the flood of year 1", both at 260 m.

## 2027-01-08, a second review of the same code (commit 936baa7)

I found three more bugs, and another way into the first one above. The code hasn't changed, so the
bugs and questions above still stand.

**What I tried.**

- On the full town, without the page: 120 years of seasons, 113 held levels from 1 to 260 m, an hour
  at one level, and raising the river again at 52 moments of the ebb and the dry season. The river
  always got there, and wherever I lowered it the town came home. Through six floods in a row, three
  of them dragged, all 10,000 diaries agreed with a count of my own. In 11 followed years, some
  hurried or at the closest zoom, the house never left the view.
- On the page, in Chromium: a touch screen in twelve sizes, pinches on and off the panels, the other
  mouse buttons, a drag let go over a panel, Caps Lock, Esc with a tooltip showing, digits of other
  scripts and reduced motion. A run in windows of 1 × 1 and other extreme shapes didn't finish on the
  software GPU, so I have no result for those.

### Bugs, worst first

**4. A pinch with one finger on the diary drags the river, or ends the following.**

- *Input:* on a touch screen of 390 × 844, leave the seasons running until ten seconds into year 1's
  high water, and find no. 5,256. Put one finger on the diary's entry and another on the picture at
  (195, 620), and spread them, the first 50 pixels up and the second 100 down. Then turn on the
  switch. In a page test, that's `add_touch_screen()` before the visit, and the first finger goes on
  `css(".diary li")`.
- *Right answer:* the view zooms, or nothing happens. README.md says that "a pinch or the wheel only
  zooms", and one with both fingers on the picture does. The diary reaches almost to the middle of
  that screen and lies just above the tree's crown, so a finger easily lands on it.
- *What it did:* the river was taken from the seasons and sent from 260 m to 147 m. The page said
  "The houses climb down", and the switch said "Too late for this flood". In another run, handing
  the river back then began the ebb. In a new town, the same kind of pinch ended the following.

**5. After a small flood, the page says for 100 s that the houses are climbing down, when all are
home.**

- *Input:* in a new town, hold the river at 31 m for a minute, and then at 0 m. Or set it to 260 m
  for four seconds and then to 0 m, as a visitor might on first trying the slider.
- *Right answer:* the town settles soon after its houses are home. After 30 m that takes 7 s more,
  and in the first twelve years of seasons 9 to 14 s. The ticket "Mend: let the timber really run
  out" called it a fault that "for about the last minute the town looks settled, while the page says
  that the houses are climbing down".
- *What it did:* without the page, every house was on its doorstep within 5 s, and the town settled
  after 109 s and 110 s. Each level from 31 to 38 m took 87 to 113 s. On the page, 31 m took 104 s,
  and from 60 s on it said "The houses climb down" beside "Legs 0" and "0 poles up". Diaries say "so
  far" all that time. A 10 m flood that I began a minute after the short one got no entry of its own
  in no. 1's diary.

**6. On a narrow touch screen, the toolbar is cut off at both ends.**

- *Input:* open the page at 320 × 568, with `add_touch_screen()`. Without a touch screen it fits.
- *Right answer:* the whole toolbar is in the window.
- *What it did:* it's 359 pixels wide. The "R" of "River" is cut, and so is the icon of "See the
  town", which can still be pressed. At 360 pixels across, only the toolbar's margin is lost.

**Bug 1 also happens the other way round.** In year 1's ebb, at 60 frames a second, I pressed ← on
the River slider and then "Let the seasons run". On the fourth try, at 231 m, the season became "The
rains", and five seconds later it was "High water" at 260 m again.

### For the owner to decide

- **A river that's lowered and then held still keeps saying that the houses climb down.** I held it
  at 260 m, pressed ↓ once and left it for an hour. No house moved after the first minute, but the
  river counted as falling to the end, which is when the page shows that sentence. Should it go back
  to "The town stands as a grove"?
- **On a short phone held upright, the panels leave almost no picture.** At 375 × 553 with a touch
  screen, an open diary leaves a strip about 75 pixels high. No. 5,256's crown is then behind the
  diary, and the house is 7 pixels from the window's left edge. Should the diary start folded there?
- **A pinch with both fingers on the diary magnifies the whole page,** and a pinch on the picture
  doesn't undo that. Is that wanted, as a way to enlarge the words?
