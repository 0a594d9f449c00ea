# The Town That Shares Legs

Ten thousand houses crowd a riverbank, and own 50,000 poles between them. When the river rises they
climb on stilts. When the poles run out, neighbors tie themselves onto one leg and send divers for
the other, again and again, until the town is four or five enormous trees. When the river falls they
climb down to new doorsteps, so a large flood leaves a new patchwork of colors.

It's written in Stet, and needs a browser that has WebGPU.

    stet run     # serves it at http://127.0.0.1:8080
    stet test    # runs the tests
    stet prove   # proves the claims

## What you can do

Left alone, a year takes about four to six minutes. A river that's handed back to the seasons goes
on the way it was pulled, or else the way it was going. The keys and the slider move the level that
the river is heading for, from the water's own if the seasons had it, and always their own way.
A flood that's ended by hand doesn't end the year, so the seasons then play that year again.

| To | Use | Keys |
|-|-|-|
| Set the river | Drag up or down, or use the slider. Close up, drag the surface itself | ↑ ↓ |
| Hand it back to the seasons | The toolbar | S |
| Look around | Scroll or pinch, and drag. Time slows as you close in | I O ← →, and Shift with ↑ ↓ |
| Follow one house | Tap it | M for the one in the middle, F for any |
| Find a house by its number | Type it in the field at the top | Tab to the field, and Enter |
| Fold the diary, or follow a partner | Press its heading, or the partner's name | Tab to it, and Enter |
| Have a house keep its doorstep | The switch in its diary | Tab to it, and Space |
| See the town again, from its middle | The toolbar | Esc |
| Pause, or hurry | The toolbar | P H |

Tap and drag with the main button, a finger or a pen's tip. The other buttons do nothing here.

A pinch never moves the river. One with a finger on the diary, the finder or the toolbar does
nothing, except that a pinch wholly on the diary may magnify the page. So a finger on the slider
only sets the river once it has slid a few pixels, or been lifted.

**The smallest windows that work are 568 × 320 held sideways and 320 × 548 upright,** with a finger
or a mouse. In those and any larger, the panels keep off each other and the followed house, and stay
in the window. The switch and its sentence are whole, and the entries scroll. Where room is short
the title goes, and in the shortest windows so does the sentence under it while a house is followed.

## Following a house

A house's **party** is every house whose weight now comes down the same leg, itself included. A
house is **at rest** when it's alone on its doorstep.

**It's picked out.** Unless the followed house is at rest, its party and their limbs are in full
color and in front, by night too, and the rest of the town is faded. So that a tie can be watched,
the party that it's about to join is picked out as well, and so is any limb of theirs that's going
up or being fetched. Porters on an errand to one of these limbs stay bright, there and back. A tap
follows the house that's seen there, faded or not.

**It's kept in view.** The view glides to hold all of that clear of the panels, and comes no closer
than 90 m from top to bottom. If the widest view can't hold it all, as with a great tree on a phone,
it keeps the house in sight. A house at rest is shown with its marked doorstep. Once the visitor
zooms, the view keeps their zoom and stays on the house, until they choose another. Time slows close
up, except while the followed house is at rest.

"See the town", moving the view, or a tap on no house ends the following. A pinch or the wheel only
zooms, even if it strays a little, but two fingers that slide together move the view.

**Every house keeps a diary,** followed or not. A flood lasts from the river's first rise until the
town has settled, however it's dragged meanwhile. A house gets one entry for each flood in which it
isn't always at rest, and keeps its last five, newest first. The entry appears when the house first
stirs, and is brought up to date at each step. It gives:

- the year in which the flood began, and its highest level, rounded down as the page's gauge is;
- the house's first partner (the lowest number, if it joined several at once) and the size of its
  largest party, or else that it stood on its own legs;
- once the town has settled, how far it moved from the doorstep that it had before the flood, each
  way to the nearest meter, or else that it came back to the same one.

A gold diamond marks the doorstep that the followed house had before its newest entry.

**A house can be found by its number,** from 1 to 10,000, written as 5256 or as 5,256. Spaces around
it are ignored. Anything else gets a short message, and changes nothing. No key is a shortcut in
that field, not even Esc.

Watching changes nothing: whoever is followed, the town takes the same steps.

## Keeping a doorstep

Every house has a switch in its diary, "Keep its doorstep". It starts off, can be turned at any
time, and stays as it was left, whoever is followed and from year to year. Any number may be on.

**While it's on, the house ends each flood on the doorstep that it had before that flood,** and a
sentence beside the switch promises so. In a settled town, that's the doorstep that it has now. It
climbs and shares its legs like any other house. Once the switch is off, it may move again.

Houses move because two parties that sheltered together trade doorsteps, as the river starts to
fall. A trade that would move a kept house is called off, and all the others go ahead. So a kept
house's closest companions often come home with it, and a great flood still reshuffles the rest.
But ten kept houses that are scattered through the town can stop most of the reshuffling.

**It's too late for this flood** if the house has already traded its doorstep away when the switch
is turned on. That can only be once the river has really gone down, but any dip, however small, can
do it. The sentence then says so at once. The house settles on the doorstep that it has traded for,
and is promised that one from the next flood.

Until a switch is turned on, the floods are just what they would be without any switches.

## The rules

A limb is a bundle of poles, and one that's twice as long takes four times as many. That's why
sharing pays. Weight doesn't count: a limb needs poles for its length, whatever its slope or its
load. Each house sits on a joint, and so does each fork of a tree.

Nobody shares until the spare timber has run out, which is never while more than a tenth of it is on
the rafts: 5,000 poles, in the page's town. Until then, a place that's short is sent poles from any
raft that has them, and the river waits. Sharing then stays the custom until the town settles. The
page says that the timber has run out only beside a count of 5,000 or fewer. Once the count has
passed that again, it uses other words for the rest of the flood.

The town settles within 20 s of its last house getting home, as soon as every pole is on a raft.
Porters who are far from their own rafts leave their poles on the nearest, and paddle back later.

Once the town has settled, porters pass timber from raft to raft until each has the 1,250 poles that
it began with. The dry season lasts 20 s, or until they've finished. A visitor can raise the river
at any time, and the porters then leave off.

The page says that the houses climb down only once the river has fallen, and only while it or some
house has gone down in the last three seconds. A lowered river that's held still then gets the words
for the standing town again, and still ebbs when it's handed back. Once the river is down and every
house is home, the page says that the last poles go back to the rafts.

In one step, the river rises at most 1.4 m and falls at most 2.2 m.

Houses move only among those that they shared with, so a small flood may leave the colors as they
were.

**These are proved,** for calls that don't panic. A *step* is one move of the town's clock, and a
*leg* is a limb that stands on the riverbed.

- **The timber never changes.** The poles that are standing, on rafts and being carried always add
  up to what the town began with.
- **Every pole is carried.** Poles pass only between a porter and a place within 4 m of them: a raft
  on the surface, or a point on a limb that its poles reach. Nothing else moves when a porter walks
  or hands poles over. A limb that has poles stays tied to whatever it stands on, and its tip swings
  at most 7 m at a time. That it swings no farther in a whole step is only tested.
- **Carrying takes time.** In one step, a porter goes at most 7 m, and can't put down a pole that
  they've just picked up. Nothing but the passing of time moves the clock. That there are five steps
  a second is only tested.
- **Every joint has support reaching the riverbed,** through a chain of limbs that each have enough
  poles for their length, and that ends on a doorstep.
- **The water stays at least a meter below every joint.** When it moves, it goes to the level
  that it's sent to, or else stops exactly a meter below the top of a leg.
- **The keys and the slider pull the river their own way.** Up sets it higher than it was set, or
  than the water if the seasons had it, and down sets it lower, as far as 260 m and 0 m. That holds
  however far the slider was lagging. A river that they take from the seasons counts as pulled that
  way. That the page passes on the right keys, and that the seasons then go on that way, are only
  tested.
- **The river keeps to its speed.** It moves once in a step at most, by no more than 1.4 m up or
  2.2 m down, and only toward the level that the seasons or the visitor have set at that moment.
  That the seasons and a drag set the right level is only tested.
- **Sharing waits for the timber to run out.** In each flood, the town doesn't decide to join any
  legs until the spare timber has been down to a tenth. It counts the timber as run out only while
  that little is spare, and only once in a flood. That no legs are joined without its deciding so,
  and that it ever does share, are only tested.
- **The rains wait for the timber.** The seasons don't end a dry season until the porters report
  that the timber is home. That every raft then has 1,250 poles is only tested.
- **Only the main button starts a tap or a drag.** That it does start one is only tested.
- **A trade of doorsteps loses no house and doubles none,** and each of its two parties stays
  together. It's called off just when it has a kept house in it. That the houses in a trade are
  those that sheltered together is only tested.
- **A promised doorstep is never given away.** However much time passes, a house keeps the doorstep
  that it's been promised, so long as its switch stays on. It's only too late for a house that has
  already traded its doorstep away, and never in a settled town. Doorsteps are only traded just as
  the water goes down. That the house then climbs down to its doorstep is only tested.
- **Turning a switch** changes that switch and nothing else in the world, and no switch turns by
  itself. That the page turns the followed house's switch is only tested.
- **A party is counted rightly.** When it's counted, its size is the number of houses whose limbs
  lead down to the same leg. That the count is kept up to date, who the partners are, who is at
  rest, and what's picked out are only tested.
- **A diary keeps what it's told.** It gains one entry when it's told that the house has stirred in
  a flood, and keeps the last five. A first partner is never replaced, a largest party never
  shrinks, and an entry never changes once the diary is told that the town has settled. That it's
  told the truth is only tested.
- **Choosing a house, zooming or moving the view** doesn't itself change the town, the seasons or
  any diary. That a drag of the view isn't taken for a drag of the river, and that the town then
  goes on to take the same steps, are only tested.

These rules share three gaps, which are only tested:

- that each house has a joint of its own, and is drawn there, since the proofs stop at joints;
- that the town counts as settled just when a flood is really over;
- that the page's words and figures say what's so, including the promise and the diary.

**These are checked as it runs,** and would be a panic: that the town can be laid out afresh when it
settles, that a spare limb is aimed at a doorstep or an earlier joint, that a trade is within the
street, and that numbers and indexes are in range.

**These are only tested.**

- The town gets anywhere at all: it reaches each crest, shares legs and comes home, with each house
  on its own doorstep and most on a new one. The page's own town is left alone for twelve years, and
  a village is tried with the river dragged about at random.
- The pace of the page's town. In those years a dry season takes at most 40 s and a year at most
  eight minutes, and the first ebb takes at most 170 s. A river that's raised while timber is going
  home starts at once, and passes 20 m at most two seconds late. The town settles within 20 s of its
  last house getting home, in seven small floods and two dozen that are dragged at random.
- Houses whose weight came down one leg settle side by side, with no stranger among them, and one
  that moves takes the doorstep of a house that it sheltered with. That's tried for one flood at
  full size, and for lesser and random floods of a village.
- On every frame, between steps and through trades, each house is drawn once, in its own color, with
  its floor above the waves, and on a doorstep or on drawn limbs that lead down to one. A followed
  house is drawn in the same place. That's tried for one 60 m flood at full size, and for villages
  at many frame rates. These tests run the shader's functions on the CPU, over the scene's real
  buffers, so they leave out the calls that hand those to the GPU.
- The words about climbing down and the last poles agree with what the houses do, at each step of a
  village's dragged floods. At full size, a lowered grove and the ends of small floods are tried.
- No house goes more than 10 m in a step.
- Porters don't fly. Each is in the river, or within a stride of the bank or some timber. One who
  loses their hold catches it again in the next step, or dives. Divers don't wait for a moving
  river.
- A tap follows the house that's seen there, and the keys can reach the same one.
- A pinch leaves the river and the following alone, whichever panel a finger is on and whichever
  lands first.
- Each diary agrees with a film of the floods, for villages with the river dragged at random, and is
  the same whoever is watched. At full size, a few houses' first year, six low floods and one
  dragged flood are tried. Paused on any tick, the diary agrees with the caption and the gauge.
- On every frame of a village's floods, the picked-out houses are the followed one's party and any
  that it's joining, and they stand on picked-out limbs that lead down to a doorstep. Porters on
  those limbs are bright while the river rises. At full size, one tie and one tree are tried.
- The view holds the party clear of the panels, at 1280 × 720 and at 390 × 844, and keeps a zoom.
  Followed from the start, no. 5,256 stirs within 45 s, and its year takes under ten minutes.
- Kept houses come back, and their diaries say so. That's tried for villages with the river dragged
  and the switches turned on any tick, and at full size for up to three houses and three years, in
  each of which over 5,000 houses still move and over 4,000 doorsteps change color.
- With every switch off, the first two years are step for step what they were before there were
  switches.
- The switch can be clicked, tapped or turned by Space, and is seen whole above five entries, at
  1280 × 720 and at 390 × 844.
- The panels keep off each other and stay in the window, and the diary can be read, at one moment of
  a flood in some fifty sizes of window. That they keep off the house is worked out there from their
  real places and the camera's code, and not read from the picture.
- Every house is found by its number, and typing there sets off no shortcuts.
- "See the town" glides back to the middle, until the view is moved sideways.
- The doorsteps are on the bank, each near the next, and porters fill their orders.
- The finished picture and the page. Tests look in it for the sky, water, houses, stilts, trunks,
  doorsteps, rafts, porters, canoes, fish, birds, kites, lit windows, the three markers and the
  faded town, and read the figures and the diary.

**These were only looked at:** laundry, smoke, lanterns, divers, rain, rainbows, reflections, and
a picked-out party by night. It has only been drawn by a software GPU, so its frame rate on a real
one is unknown.

The rafts, canoes and houses themselves aren't counted as timber. The picture runs a step behind, so
a pole that's just been taken may still be drawn under its house for that step. Porters are drawn in
lanes, which can put a diver up to 14 m to the side of where they are. Houses are drawn on their
joints, so two that have just been tied may overlap.

## The code

It's all in site/src.

- **rules/** has the proved state, in whole centimeters. It refuses any unsafe move.
- **life/** proposes the moves, and needs no proofs. Start at valley.stet. plan.stet chooses who
  will share with whom, sharing.stet when, shape.stet what a tree looks like, builders.stet leans
  the limbs, crew.stet sends the porters, and way.stet guides them. parties.stet finds who is
  standing with whom, and diaries.stet writes it down.
- **picture/** draws it, starting at scene.stet. There are no images, as shaders cut out each shape.
  layer.stet picks out a party and fades the rest.
- world.stet joins the valley to the camera and the visitor's wishes, and app.stet is the page.
  controls.stet makes the wishes, and fingers.stet tells it of a pinch with a finger on a panel.

Most claims are in rules/, whose types other code can only change through their methods. The rest
are in life/valley.stet, life/sharing.stet, life/parties.stet, world.stet and app.stet.

The page uses Stet's look, icons, tooltips, shortcuts and extra/gestures. It leaves extra/zoomable,
which scales markup, because here the GPU draws afresh at each zoom and a drag may move the river.
It leaves toasts, since a phone's keyboard would cover the message about a wrong number, and the
combobox, since a number needs no list to pick from. The diary folds by the browser's own
`<details>`, as it lies over the picture, where extra/panes would take room from it. Its switch is
the browser's own too.
