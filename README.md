# The Town That Shares Legs

This is a small world to watch and play with in a browser. Ten thousand houses crowd a riverbank,
and own 50,000 poles between them. When the river rises they climb on stilts. When the poles run
out, neighbors tie themselves onto one leg and send divers for the other, again and again, until the
town is four or five enormous trees. When the river falls they climb down to new doorsteps, so a
large flood leaves a new patchwork of colors.

It's written in Stet, and needs a browser that has WebGPU. Type these in the project's folder.

    stet run     # serves the page at http://127.0.0.1:8080
    stet prove   # proves the claims
    stet test    # runs the tests, which takes many minutes and needs Chromium

## A first visit

This takes about seven minutes. If you leave the river alone until the last step, the town does the
same every time. The times are longer on a slow computer.

1. Type `stet run`, and open http://127.0.0.1:8080. The page says "Ten thousand houses, each on its
   doorstep."
2. Watch. The rains begin after four seconds, and the houses climb. About twenty seconds later, the
   page says "The spare timber has run out, so neighbors lean together."
3. After two minutes, the figures say "High water" and "River 260 m", and soon the page says "The
   town stands as a grove." Give it fifteen seconds more, and press P to pause.
4. Type `5256` in the field marked "Find house no.", and press Enter. One tree is picked out, and
   the caption says "Loach House, no. 5,256, shares its legs with 2,323 others."
5. Press the toolbar's last button, "See the town", and then its "Pause" button to go on. The river
   ebbs, and in about three minutes the figures say "Year 2 · Dry season".
6. Press P, and find `5256` again. Its diary says "The flood of year 1 reached 260 m. The house's
   first partner was Egret House, no. 5,255, and its largest party was 2,324 houses. It moved 7 m
   upstream and 93 m downhill."
7. Turn on "Keep its doorstep". The diary says "The house will come back to its doorstep."
8. Press "See the town" and "Pause" again, and drag the River slider to its right end. The caption
   says "The river is rising to 260 m, but only as fast as the lowest house can climb."

## The controls

| To | Use | Keys |
|-|-|-|
| Set the river | Drag up or down, or use the slider. Close up, drag the surface itself | ↑ ↓ |
| Hand it back to the seasons | The toolbar | S |
| Look around | Scroll or pinch, and drag | I O ← →, and Shift with ↑ ↓ |
| Follow one house | Tap it | M for the one in the middle, F for any |
| Find a house by its number | Type it in the field at the top | Tab to the field, and Enter |
| Fold the diary, or follow a partner | Press its heading, or the partner's name | Tab to it, and Enter |
| Have a house keep its doorstep | The switch in its diary | Tab to it, and Space |
| See the town again, from its middle | The toolbar | Esc |
| Pause, or hurry | The toolbar | P H |

Tap and drag with the main button, a finger or a pen's tip. The other buttons do nothing here.

**A pinch never moves the river.** On the picture, a pinch or the wheel zooms. A pinch that drifts a
little doesn't end the following, but two fingers that slide together move the view. A pinch with a
finger on the diary, the finder or the toolbar does nothing, except that one wholly on the diary may
magnify the page. So a finger on the slider only sets the river once it has slid a few pixels, or
been lifted.

**A house's number** is from 1 to 10,000, written as 5256 or as 5,256. Spaces around it are ignored.
Anything else gets a short message, and changes nothing. No key is a shortcut in that field, not
even Esc.

**The smallest windows that work are 568 × 320 held sideways and 320 × 548 upright,** with a finger
or a mouse. In those and any larger, the panels keep off each other and the followed house, and stay
in the window. The switch and its sentence are whole, and the entries scroll. Where room is short
the heading goes, and in the shortest windows so does the sentence under it while a house is
followed.

## The rules

A **limb** is a bundle of poles, and a **leg** is a limb that stands on the riverbed. Each house
sits on a **joint**, and so does each fork of a tree. A house's **party** is every house whose
weight now comes down the same leg, itself included. A house is **at rest** when it's alone on its
doorstep. A **flood** lasts from the river's first rise until the town has settled, however it's
dragged meanwhile. The town's clock moves five **steps** a second.

### The river

Left alone, a year takes about four to six minutes. In one step, the river rises at most 1.4 m and
falls at most 2.2 m, and it never rises faster than the lowest house can climb.

The keys and the slider move the level that the river is heading for, from the water's own if the
seasons had it, and always their own way. So ↑ on a river that's been sent far down only raises its
target, and it goes on falling.

A river that's handed back to the seasons goes on the way it was pulled, or else the way it was
going. So a lowered river still ebbs, however long it was held still. A flood that's ended by hand
doesn't end the year, and the seasons then play that year again.

### The timber

A limb that's twice as long takes four times as many poles, which is why sharing pays. Its slope and
its load don't count. The rafts, canoes and houses themselves aren't counted as timber.

Nobody shares until the spare timber has run out, which is never while more than a tenth of it is on
the rafts: 5,000 poles, in the page's town. Until then, a place that's short is sent poles from any
raft that has them, and the river waits. Sharing then stays the custom until the town settles.

The town settles within 20 s of its last house getting home, as soon as every pole is on a raft.
Porters who are far from their own rafts leave their poles on the nearest, and paddle back later.

Porters then pass timber from raft to raft until each has the 1,250 poles that it began with. The
dry season lasts 20 s, or until they've finished. A visitor can raise the river at any time, and the
porters then leave off.

### Doorsteps

Houses move because two parties that sheltered together trade doorsteps, as the river starts to
fall. So a small flood may leave the colors as they were.

Every house has a switch in its diary, "Keep its doorstep". It starts off, can be turned at any
time, and stays as it was left, whoever is followed and from year to year. Any number may be on, and
one that's off has no effect on a flood.

**While its switch is on, a house ends each flood on the doorstep that it had before that flood,**
and a sentence beside the switch promises so. In a settled town, that's the doorstep that it has
now. It climbs and shares its legs like any other house. A trade that would move it is called off,
and all the others go ahead. So its closest companions often come home with it, and a great flood
still reshuffles the rest. But ten kept houses that are scattered through the town can stop most of
the reshuffling.

**It's too late for this flood** if the house has already traded its doorstep away when the switch
is turned on. That can only be once the river has really gone down, but any dip, however small, can
do it. The sentence then says so at once. The house settles on the doorstep that it has traded for,
and is promised that one from the next flood.

### Following a house

**It's picked out.** Unless the followed house is at rest, its party and their limbs are in full
color and in front, by night too, and the rest of the town is faded. So that a tie can be watched,
the party that it's about to join is picked out as well, and so is any limb of theirs that's going
up or being fetched. Porters on an errand to one of these limbs stay bright, there and back. A tap
follows the house that's seen there, faded or not.

**It's kept in view.** The view glides to hold all of that clear of the panels, and comes no closer
than 90 m from top to bottom. If the widest view can't hold it all, as with a great tree on a phone,
it keeps the house in sight. A house at rest is shown with its marked doorstep. Once the visitor
zooms, the view keeps their zoom and stays on the house, until they choose another.

"See the town", moving the view, or a tap on no house ends the following. "See the town" also glides
back to the middle, until the view is moved sideways.

Time slows as the view closes in, except while a followed house is at rest. But the town takes the
same steps, whoever is followed.

### Diaries

Every house keeps a diary, followed or not. It gets one entry for each flood in which it isn't
always at rest, and keeps its last five, newest first. The entry appears when the house first stirs,
and is brought up to date at each step. It gives:

- the year in which the flood began, and its highest level, rounded down as the page's gauge is;
- the house's first partner (the lowest number, if it joined several at once) and the size of its
  largest party, or else that it stood on its own legs;
- once the town has settled, how far it moved from the doorstep that it had before the flood, each
  way to the nearest meter, or else that it came back to the same one.

A gold diamond marks the doorstep that the followed house had before its newest entry.

### What the page says and shows

The page says that the timber has run out only beside a count of 5,000 or fewer. Once the count has
passed that again, it uses other words for the rest of the flood.

It says that the houses climb down only once the river has fallen, and only while the river or some
house has gone down in the last three seconds. After that, it has the words for the standing town
again. Once the river is down and every house is home, it says that the last poles go back to the
rafts.

The picture runs a step behind, so a pole that's just been taken may still be drawn under its house
for that step. Porters are drawn in lanes, which can put a diver up to 14 m to the side of where
they are. Houses are drawn on their joints, so two that have just been tied may overlap.

## What is proved

Everything in this section holds for every input, in any call that doesn't panic. The proofs are
about the town's own state, and not about the picture or the page's words.

- **The timber never changes.** The poles that are standing, on rafts and being carried always add
  up to what the town began with.
- **Every pole is carried.** Poles pass only between a porter and a place within 4 m of them: a raft
  on the surface, or a point on a limb that its poles reach. Nothing else moves when a porter walks
  or hands poles over. A limb that has poles stays tied to whatever it stands on, and its tip swings
  at most 7 m in one move.
- **Carrying takes time.** In one step, a porter goes at most 7 m, and can't put down a pole that
  they've just picked up. Nothing but the passing of time moves the clock.
- **Every joint has support reaching the riverbed,** through a chain of limbs that each have enough
  poles for their length, and that ends on a doorstep.
- **The water stays at least a meter below every joint.** When it moves, it goes to the level that
  it's sent to, or else stops exactly a meter below the top of a leg.
- **The river keeps to its speed.** It moves once in a step at most, by no more than 1.4 m up or
  2.2 m down, and only toward the level that it's heading for at that moment.
- **A wish to pull the river up or down pulls it that way,** as far as 260 m and 0 m, however far
  the slider was lagging. A river that it takes from the seasons counts as pulled that way.
- **The town doesn't decide to share legs** in a flood until the spare timber has been down to a
  tenth. It counts the timber as run out only while that little is spare, and only once in a flood.
- **The seasons don't end a dry season** until the porters report that the timber is home.
- **A trade of doorsteps loses no house and doubles none,** and each of its two parties stays
  together. It's called off just when it has a kept house in it, and only happens just as the water
  goes down.
- **A promised doorstep is never given away,** so long as the house's switch stays on. It's only too
  late for a house that has already traded its doorstep away, and never in a settled town.
- **Turning a switch** changes that switch and nothing else in the world, and no switch turns by
  itself.
- **When a party is counted,** its size is the number of houses whose limbs lead down to its leg.
- **A diary keeps what it's told.** It gains one entry when it's told that the house has stirred in
  a flood, and keeps the last five. A first partner is never replaced, a largest party never
  shrinks, and an entry never changes once the diary is told that the town has settled.
- **Choosing a house, zooming or moving the view** doesn't itself change the town, the seasons or
  any diary.
- **No button but the main one** starts a tap or a drag.

## What is only tested

Any rule that isn't in the section above is only tested. These are the ones that it would be easiest
to take for proved.

- **The town gets anywhere at all.** It reaches each crest, shares legs only when it has decided to,
  and counts as settled just when a flood is over. Each house, kept or not, climbs down to its own
  doorstep, and every raft has 1,250 poles before the rains.
- **It keeps its pace.** There are five steps a second. A dry season takes at most 40 s, a year at
  most eight minutes and the first ebb at most 170 s, and a flood ends within its 20 s. A river
  that's raised while timber is going home passes 20 m at most two seconds late. Followed from the
  start, no. 5,256 stirs within 45 s, and its year takes under ten minutes.
- **Nothing leaps or flies.** In a whole step, no limb swings more than 7 m and no house goes more
  than 10 m. Each porter is in the river or within a stride of the bank or some timber, or else
  catches hold again or dives in the next step. Divers don't wait for a moving river.
- **Companions settle side by side,** with no stranger among them, and a house that moves takes the
  doorstep of one that it sheltered with. With three houses kept, over 5,000 others still move and
  over 4,000 doorsteps change color.
- **Each house has a joint of its own, and is drawn there,** once and in its own color, above the
  waves and on limbs that lead down to a doorstep. The right houses, limbs and porters are picked
  out. These tests run the shaders' functions on the CPU, so others look for things in the finished
  picture.
- **The page tells the truth.** The parties are kept up to date, and the diaries are told the right
  partners and moves. The figures, the story and the promise agree with what the houses do.
- **The controls make the right wishes.** The seasons, the keys and a drag set the right level, and
  a river that's handed back goes on the right way. A tap or a number finds the right house, and the
  switch is the followed house's. A pinch or a drag of the view leaves the river alone, and the town
  takes the same steps whoever is watched.
- **The panels fit,** in some fifty sizes of window. That they keep off the house is worked out
  there from their real places and the camera's code, and not read from the picture.

The page's own town is left alone for twelve years, and its first two are compared step for step
with a record. It's also tried with chosen floods and two dozen random ones. Most of the random
dragging is done to villages of up to a few hundred houses, where plain models check the parties,
the diaries and the promises. The page is tried in Chromium alone.

**Some things are checked as it runs,** and would be a panic: that the town can be laid out afresh
when it settles, that a spare limb is aimed at a doorstep or an earlier joint, that a trade is
within the street, and that numbers and indexes are in range.

**Some things were only looked at:** laundry, smoke, lanterns, divers, rain, rainbows, reflections,
and a picked-out party by night. It has only been drawn by a software GPU, so its frame rate on a
real one is unknown.

## The code

It's all in site/src.

- **rules/** has the proved state, in whole centimeters. It refuses any unsafe move, and other code
  can only change it through its methods.
- **life/** proposes the moves. Start at `Valley.run_tick` in valley.stet, which has a step's order,
  and at course.stet, which has a flood's stages. plan.stet chooses who will share with whom,
  sharing.stet when, and shape.stet what a tree looks like. builders.stet leans the limbs, crew.stet
  sends the porters, and way.stet guides them. parties.stet finds who is standing with whom, and
  diaries.stet writes it down.
- **picture/** draws it, starting at scene.stet. There are no images, as shaders cut out each shape.
  layer.stet picks out a party and fades the rest.
- **controls/** turns the picture's gestures, the keys and the toolbar into wishes. fingers.stet
  knows what the fingers are doing.
- **world.stet** joins the valley to the camera and grants the wishes, and **app.stet** is the page.

Most claims are in rules/. Those about a whole step or a wish are in life/valley.stet and
world.stet. The page's tests are in page/, by subject. The others are beside what they test, and run
the town by the helpers in running.tests.

The page uses Stet's look, icons, tooltips, shortcuts and extra/gestures. It leaves extra/zoomable,
which scales markup, because here the GPU draws afresh at each zoom and a drag may move the river.
It leaves toasts, since a phone's keyboard would cover the message about a wrong number, and the
combobox, since a number needs no list to pick from. The diary folds by the browser's own
`<details>`, as it lies over the picture, where extra/panes would take room from it. Its switch is
the browser's own too.
