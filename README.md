# A Choir of Sloshing Bowls

Steel bowls of water stand on a hanging tray. Strike them, then rock the tray, and their notes swoop,
beat and sag. Each bowl sloshes at its own rate and spills into its neighbors, so a clean chord slowly
wanders out of tune. The page makes its sound itself, sample by sample, and uses no recordings.

    stet run --watch       # serves it at http://127.0.0.1:8080
    stet prove
    stet test --scripts    # needs Node 22.15 or later, and Chromium
    stet release           # writes the site to site/dist

It's written in Stet, whose pages are experimental. It has only been tried in Chromium. A browser
allows its kind of sound only on https or localhost.

## Playing

- **Tap a bowl** to strike it, and **drag** to tilt the tray. Or use the keys 1 to 7 and the arrows.
  **Play for me** does both.
- **Hold a bowl** with the jug to lower its note, or with the siphon to raise it. Its card does the
  same by the milliliter or by the note.
- **Rock** and **Swirl** move the tray for you. Match a bowl's own rate to make it spill.
- **Retune** puts every bowl back as you last left it.
- Start from a chord, or add, move and take away up to seven bowls. Your tray is kept for your next
  visit as you tuned it, without its spills, and a link passes it on.

The score beside the tray draws each bowl's two tones. A dotted line marks where the bowl was tuned.

## The rules

**Water is counted in whole milliliters, and whatever leaves a bowl arrives in another or on the tray.**
Siphoning, retuning and taking a bowl away all put the water on the tray. Choosing a chord or opening
a link brings a new tray, with a count of its own.

- Proved: the water in the bowls, in the air and on the tray always adds up to the total. Only
  pouring raises that total, and only the mop lowers it, by just what lay on the tray. No bowl holds
  less than nothing or more than fits. Retuning brings each bowl to its mark, and puts any
  surplus on the tray. `Bowl.spill` takes nothing unless the water stands above the rim.
- Only tested: that a tilted bowl does spill and a still one doesn't, that a drop comes down, and
  that it lands in the bowl that's under it.

**Each pitch follows where that bowl's water lies.**

- Proved: level water gives one tone, and a dry bowl sings its own note. Water that leans further
  never raises either tone. In a bowl that's at least a tenth full, a lean of a hundredth of the wall
  or more splits the note in two.
- Only tested: how far the tones fall, how the water moves, and that the picture and the samples
  show those same tones.

**Adding water to a still bowl never raises its note.**

- Proved: at any given lean, more water never raises either tone. The same is proved of pouring,
  and of `Bowl.fill`, which a landing drop also uses.
- Only tested: turning those pitches into hertz, which is tried for every milliliter of every bowl.

**Bowls stay on the tray and never overlap.** That's proved, even for a tray from a link. The two
formulas that measure it are only tested, and so is the search for a free spot.

The physics is a sketch. Water weighs on the wall by the fourth power of its height, as in a wine
glass, but the sloshing is slowed down and the constants were chosen to make it playable.

## What the tests do

The synthesizer's tests measure its samples. The page tests drive the page in Chromium, and read back
its figures and the pixels of both canvases. test/listen.mjs taps a bowl in the built site, and checks
the frequency that reaches the speakers, level and tilted. No test reads the lettering on the canvases
or looks at the jug, the siphon and the mallet. The sound has been measured, but not judged by ear.

## The code

It's all in site/src.

| For | See |
|-|-|
| The rules, with their claims | pitch, bowl and tray |
| Motion and music | spring, swing, drop, flow, instrument, score, chords and phrases |
| Sound | sound/voice and sound/synth, which sound/speaker runs on the audio thread |
| Pictures | camera and paint/ |
| The page's state | session, hands, performer, cupboard, keeping and commands |
| Markup | app and views/ |

The page uses Stet's look, icons, menus, dialog, toasts, tooltips and shortcuts. It leaves out these:

- extra/data_table, since the cards are seven controls to play, with nothing to sort or filter.
- extra/sortable, since a bowl is dragged to a place, and not into an order.
- extra/gestures, which joins all fingers into one motion and reports a tap when it's lifted. Here
  each finger has its own job, and a bowl has to sound as it's touched.
