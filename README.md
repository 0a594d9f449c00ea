# The Town That Shares Legs

Ten thousand houses crowd a riverbank, and own 50,000 poles between them. When the river rises they
climb on stilts. When the poles run out, neighbors tie themselves onto one leg and send divers for
the other, again and again, until the town is four or five enormous trees. When the river falls they
climb down to new doorsteps, so a flood in which they shared leaves a new patchwork of colors.

It's written in Stet, and needs a browser that has WebGPU.

    stet run     # serves it at http://127.0.0.1:8080
    stet test    # runs the tests
    stet prove   # proves the claims

## What you can do

Left alone, a year takes about six minutes.

| To | Use | Keys |
|-|-|-|
| Set the river | Drag up or down, or use the slider. Close up, drag the surface itself | ↑ ↓ |
| Hand it back to the seasons | The toolbar | S |
| Look around | Scroll or pinch, and drag. Time slows as you close in | I O ← → |
| Follow one house | Tap it | F |
| See the town again | The toolbar | Esc |
| Pause, or hurry | The toolbar | P H |

## The rules

A limb is a bundle of poles, and one that's twice as long takes four times as many. That's why
sharing pays. Each house sits on a joint, and so does each fork of a tree.

**These are proved,** for calls that don't panic. They're in site/src/rules, whose types no other
code can change except through their methods.

- **The timber never changes.** The poles that are standing, on rafts and being carried always add
  up to what the town began with.
- **Every pole is carried.** Poles pass only between a porter and a raft or limb that's within 4 m of
  them, and a porter moves at most 7 m at a time. A limb may lean, or move with the joint that it's
  tied to, but its poles stay on the same anchor.
- **Every joint has support reaching the riverbed,** through a chain of limbs that each have enough
  poles for their length, and that ends on a doorstep.
- **The water never catches anyone.** It stays at least a meter below every joint. It does go to the
  level that it's asked for whenever that's safe.
- **A trade of doorsteps loses no house and doubles none,** and each of the two parties stays together.

**These are only tested.**

- The town gets anywhere at all: it reaches the highest flood, becomes a few trees and comes home,
  with each house on its own doorstep. That's tried once at full size, and a village is tried with
  the river dragged about at random.
- Nobody shares until timber runs short, no house leaps, and a great flood moves most houses.
- Each house has a joint of its own, the doorsteps are on the bank, and porters fill their orders.
- The picture and the page. Tests look in it for the sky, water, houses, stilts, trunks, doorsteps,
  rafts, porters, canoes, fish, birds, kites, lit windows and both markers, and read the figures.

**These were only looked at:** laundry, smoke, lanterns, divers, rain, rainbows and reflections. It
has only been drawn by a software GPU, so its frame rate on a real one is unknown.

A porter isn't held to the timber, and may cross a little air when a limb goes from under them. The
rafts, canoes and houses themselves aren't counted as timber.

## The code

It's all in site/src.

- **rules/** has the proved state, in whole centimeters. It refuses any unsafe move.
- **life/** proposes the moves, and needs no proofs. Start at valley.stet. plan.stet chooses who
  will share with whom, sharing.stet when, shape.stet what a tree looks like, builders.stet leans
  the limbs, and crew.stet sends the porters.
- **picture/** draws it, starting at scene.stet. There are no images, as shaders cut out each shape.
- world.stet joins the valley to the camera and the visitor's wishes, and app.stet is the page.

The page uses Stet's look, icons, tooltips, shortcuts and extra/gestures. It leaves extra/zoomable,
which scales markup, because here the GPU draws afresh at each zoom and a drag may move the river.
