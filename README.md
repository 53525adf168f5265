# A Choir of Sloshing Bowls

This web page is an instrument. Steel bowls of water stand on a hanging tray. You strike them and
rock the tray, and their notes swoop, beat and sag. The bowls spill into each other, so a clean
chord slowly wanders out of tune. The page synthesizes its own sound.

## Run it

You need Stet, and Node 22.15 or later. Run this, and open http://127.0.0.1:8080.

    stet run --watch

`stet prove` runs the proofs, and `stet test --scripts` runs the tests in Chromium. `stet release`
writes the site to site/dist. A browser only allows its sound on https or localhost.

## Play it

A first visit opens on six bowls in D major. Try this.

1. Press **1**. The middle bowl sings A3, and its rim and its card light up.
2. Hold the **left arrow** while it rings. The water climbs the wall, and the note sags and splits
   into two tones, which the score beside the tray draws as two lines.
3. Let go, click **Swirl**, and click **Still** ten seconds later. The foot of the page says how far
   the chord has wandered, and that the water still adds up to 2,809 ml.
4. Let the water settle, and press **R**. The page says "Every bowl is as you tuned it".
5. Press **L**, then **1**, **3** and **4**, and then **L** again. Your phrase goes round, and a
   strip shows its three blows. Press **K** to pause it.

Press **?** to see all the keys.

- Tap a bowl to strike it, and drag to tilt the tray. The keys 1 to 7 and the arrows do the same,
  and **Play for me** does both for you.
- **Rock** and **Swirl** move the tray. Match a bowl's own rate to make it spill.
- Hold a bowl with the **Jug** to lower its note, or with the **Siphon** to raise it. Its card does
  the same by the milliliter or by the note.
- Choose a chord from the menu, or add and take away bowls, up to seven. With **Move**, drag a bowl,
  or press its number and then the arrows.
- If you like where the chord has wandered, **Keep** (C) makes that your tuning.
- Your tray is saved for your next visit, and a link passes it on.

## What is proved, and what is only tested

The main rules of the water, the pitches, the loop's timing and the saved text are proved. The sound
itself, the pictures, the keys, touch and the browser's storage are only tested. Each rule below
says which it is. A frame is one redrawing of the page.

The proofs are about one tray at a time, and say nothing of code that stops with an error. Those
about frames rely on Stet's experimental model of a page. The page checks as it runs that no amount
of water is negative, a layer that's put back fits, the score is at least a line high, and a frame
lasts 0 to 1 second.

### Water

These rules are proved.

- **Water is counted in whole milliliters, and the bowls, the air and the tray always add up to the
  total.** Only pouring raises the total, as when Retune tops a bowl up. Only the mop lowers it or
  takes water off the tray, and it takes just what lay there.
- No bowl holds less than nothing or more than fits. Water that's siphoned, or in a bowl that's
  taken away, goes on the tray. Pouring into, siphoning, moving or removing one bowl leaves the
  others alone.
- A bowl spills only while its water stands above the rim, at a rate that's set by how far. Its
  drops carry just what it lost. Each comes down in another bowl that's under it, as far as it fits,
  or else on the tray, as when it doesn't clear its own bowl. Time brings a bowl no other water, and
  a frame moves the tray on by all its time.
- **Bowls stay on the tray and never overlap,** even in a tray from a link. The search for a free
  spot only fails if the tray refuses them all.

These are only tested.

- A chord, a link, a shelved tuning or a reload starts its own count of water, with a dry tray. Undo
  brings back the count that its tray had.
- Tilting brings water above the rim, and the tray never refuses a clear spot.
- No proof covers the water's height in a spill, a drop's throw, a free spot's nearness, measuring a
  frame's time, or the figures shown.

### Notes

These rules are proved.

- **A bowl's tones follow from its size, its water, and how far that has sloshed.** Level water
  gives one tone, and a dry bowl sings its own note. Leaning further never raises either tone. In a
  bowl that's at least a tenth full, a lean of a hundredth of the wall or more splits the note in
  two. This covers leans of up to half of the wall.
- **Adding water to a still bowl never raises its note.** At any given lean, more water never raises
  either tone, the resting pitch or the nearest note, whether it's poured or lands as a drop. Nor
  does it stir the water.
- Each frame sends off both of every bowl's tones, and the synthesizer aims at the tones it's given.

These are only tested.

- More water does lower the note, and the jug and the cards pour when they say so. Water never leans
  past half of the wall, and a still bowl on a level tray stays still. A higher pitch is always more
  hertz.
- No proof covers how far the tones fall, how the water moves, or how blows and tones become sound.
- While the sound is starting, as after a reload, only the newest 24 blows and drips wait for it.

### Tuning, Retune and Keep

A bowl's mark is the water that you last left in it, or kept. These rules are proved.

- **A spill never changes your tuning.** Neither time, moving a bowl nor Retune changes a mark.
  Pouring and siphoning set it afresh, so one touch of the jug makes a spill part of the tuning.
- Retune brings each bowl to its mark, and puts any surplus on the tray. Drops in the air still
  land.
- **Keep sets each mark to the water that its bowl holds.** It moves no water, changes no note, and
  goes on with the same count. Drops in the air aren't kept, and any that a bowl catches are new
  wandering. If every bowl is at its mark, Keep changes nothing.

The compiler checks that only the page's foot mops, and only it and the keyboard retune. These rules
are only tested.

- Keep works while the tray moves, and strikes and interrupts nothing. Its button and Retune's are
  disabled until a bowl has wandered.
- A dotted line on the score shows each mark.
- A bowl that's taken away can be put back for ten seconds, on the same tray. It has its old number
  and place, unless another bowl has taken them.

### The loop

These rules are proved.

- A loop lasts 1 to 30 seconds, and has at most four layers of at most 100 blows.
- **Each round plays every blow of every unmuted layer exactly once, within a frame of its moment,
  and never drifts.** In a frame of up to a second, the loop moves on by just that time and plays no
  other blows, even as a layer closes itself. Rounding carries to the next frame. Each blow is
  queued to be sounded, unless its bowl is missing. A paused loop plays nothing.
- A tilt that you hold overrides the loop's. Otherwise the newest unmuted layer that holds one wins.
- **Playing a loop changes neither the loop, the tuning nor the total of water,** except to add a
  layer that has just closed. Recording and pausing don't change a layer that's there, or the loop's
  length.

The compiler checks that the tray's own tilt only moves the water, draws the tray and finds what's
under a pointer. These rules are only tested.

- Record (L) waits for your first blow or tilt, or starts at once under a tilt that you're holding.
  Pressing again before you've played cancels it.
- A second press sets the loop's length, and it repeats at once. After a press that's too early, it
  comes round when its second is up, and at 30 seconds it closes itself.
- With a loop there, Record adds a layer, and starts the loop if it's paused. The layer closes at
  your next press, or one round after it began. Its blows first repeat a round after you played
  them. It keeps its first 100, and the page says when a layer or the loop is full.
- **A loop records only what your own hands do.** It has your blows by tap, key, card or Strike them
  all, by bowl number and millisecond, and your tilts twenty times a second, in 28 steps each way.
  It leaves out Play for me, Rock, Swirl, the taps that come with tuning or choosing a tray, and a
  number that has no bowl.
- The loop strikes the real bowls and tilts the real tray, so its notes follow the water, and it can
  spill. The tray takes one tilt in each frame, and Rock and Swirl add to it. A blow for a missing
  bowl is silent, but kept. Blows also sound as the loop starts, and between frames as you act.
- K pauses the loop, or plays it from its start. Pausing, choosing another tray or leaving the page
  first closes any recording. The loop waits in a hidden tab, and never catches up in a burst.
- Each layer has a picture, and can be muted or removed. Removing the last leaves no loop, unless
  another is being recorded, which is closed first and stays.
- A removal can be undone for ten seconds, and the layer goes back in its old place. If four are
  there or on their way, the offer stays. If you've begun a new loop since, the old one replaces it.
  The offer goes when a link, a shelved tuning or Undo brings another tray.

### Saves, links and the shelf

A tray and its loop are stored as text. These rules are proved.

- **A tray's text reads back as the same bowls in the same places, each filled to its mark.**
  Neither time nor Retune changes that text, so it gives a kept chord whatever has spilled since.
- **A loop's text reads back exactly,** with its mutes and tilts, and has at most 6,817 characters.
  Loading gives that very loop, paused.
- A tab that counts as tuned saves just what it plays. Any other saves its loop with the tuning that
  was saved last, if that can be read.
- A replaced tray is marked for the shelf if it has a loop, or a tuning other than a plain chord,
  that its replacement lacks. A tab that overwrites the save needn't mark what it was itself playing
  at its last save. A tray that's added to the shelf never leaves it.

The compiler checks that just one function each swaps trays, keeps a chord and puts back a layer.
Joining and storing the texts are only tested, and so are these rules.

- **A reload gives the tuning that you last set or kept, in any tab.** A tab counts as tuned once
  you change its bowls or choose from the menu, even if it already had those bowls. Every tab goes
  on playing its own bowls. A layer is saved once it has closed.
- **A tuning or a loop is never lost by being replaced,** whether by a chord, a link, Keep, Undo or
  another tab. What's marked for the shelf goes there with its tray, even if that's a plain chord.
  The menu lists the shelf under the chords on every visit, and shows which entries have a loop.
- Choosing a chord keeps the loop going on the new bowls. A link, a shelved tuning or Undo brings
  its own loop, or none. So undoing Keep brings back the tray as it was at the press, with its loop
  paused.
- If the browser has no room, the page says so. It overwrites nothing until the shelf has been
  saved.
- A link has at most 8,000 characters, if the site's own address has under a thousand.

### Keys, touch and the screen

It's proved that each note's name gets its own line on the score. These rules are only tested.

- With Shift, an arrow tilts the tray just a little, and every other key does what it does without.
  A key that then types a digit or a question mark is taken as that.
- A drag starts from level, or from the tilt that the arrows hold, however the tray is moving.
- One finger can hold a tilt while another taps a bowl or any button.
- **Scrolling never changes the water, the tuning or the tray's motion.** A finger sets a slider by
  a tap or a drag along it, but not by a swipe that scrolls. Turning the wheel doesn't add to a
  drag.
- Names that would collide on the score move apart, or into two columns, and the others stay put.
  Bowls on one note share a name. The lettering fits its line, and the page fits a window 320 pixels
  wide.

A touch that stops the page gliding doesn't set a slider. That has no test, and was only tried with
synthetic events.

## Limits

- Stet's pages are experimental, and this one has only been tried in Chromium, with emulated touch.
  Its sound has been measured, but not judged by ear.
- The physics is a sketch. Water weighs on the wall by the fourth power of its height, as in a wine
  glass, but the sloshing is slowed and the constants were chosen for play.
- If two links load at the same moment, one may be neither saved nor shelved.
- A link that's cut short can open with no warning, with less water in its last bowl or a shorter
  loop.
- The shelf can't be cleared, and its names look alike. With the fullest loop, about 750 entries
  fill Chromium's storage.
- Undoing Keep ends the offer to undo a layer's removal, and that layer isn't on the shelf.
- A slider that has been clicked keeps the arrow keys, so on a card they tune that bowl. The chord
  menu's button keeps all the keys once it has been clicked open and shut, until the focus moves.
- Retune doesn't still the water, so a bowl that's sloshing can spill again.
- Removing a bowl or a layer can slide another under the pointer, for a second click to remove.
- Stopping Play for me also stops a Swirl that you had started before it.
- Spills are silent until the sound has been woken, as by a blow.
- On a phone that's held sideways, four layers can push Record below the screen.
- A gap between frames counts as a quarter of a second at most, so a longer one makes the loop late.

## The tests

The synthesizer's samples are measured, and the looper is compared with a model. The page tests read
back figures and pixels in Chromium. They lie beside their subjects, including two_tabs and
two_tabs_walk, and share page_helpers. No test reads the lettering on the tray, or looks at the jug,
siphon or mallet.

The scripts in test/ listen to the built site, measure it in many windows, send it the keypad's
events, and take away Web Audio and the clipboard.

## The code

It's all in site/src.

| For | See |
|-|-|
| Water and notes, with their claims | pitch, bowl, tray and placing |
| The loop, with its claims | layer, looper, ranks, stopwatch and playback |
| What those claims are stated in | footprint, passing and rounds |
| The text that's saved or linked | setup, arrangement and notation |
| What's saved, and what's shelved | saving and shelf |
| Motion and music | spring, swing, drop, flow, instrument, score, chords and phrases |
| Sound | sound/ |
| Pictures | camera, labels and paint/ |
| What's being played | state/session, current, performer and loop_limits |
| Storage and links | state/autosave, stored_shelf and links |
| Changes with an Undo | state/replacing, keep_chord, bowl_roster and layer_removal |
| Input | input/keyboard, pointers, fingers, tools and held_tilt |
| Markup | app and views/ |

The page uses Stet's look, icons, menus, dialog, toasts, tooltips and shortcuts. It leaves out
these:

- extra/data_table, since the cards are seven controls to play, with nothing to sort or filter.
- extra/sortable, since a bowl is dragged to a place, and not into an order.
- extra/undo, which steps back through a whole document. Here one removal is undone, and what was
  recorded since stays.
- extra/gestures, which joins all fingers into one motion and reports a tap when it's lifted. Here
  each finger has its own job, and a bowl has to sound as it's touched.
