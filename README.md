# A Choir of Sloshing Bowls

Steel bowls of water stand on a hanging tray. Strike them, then rock the tray, and their notes swoop,
beat and sag. Each bowl sloshes at its own rate and spills into its neighbors, so a clean chord slowly
wanders out of tune. Loop a phrase, and it goes round while your hands are free. The page makes its
sound itself, sample by sample, and uses no recorded sounds.

    stet run --watch       # serves it at http://127.0.0.1:8080
    stet prove
    stet test --scripts    # needs Node 22.15 or later, and Chromium
    stet release           # writes the site to site/dist

It's written in Stet, whose pages are experimental. It has only been tried in Chromium. A browser
allows its kind of sound only on https or localhost.

## Playing

- **Tap a bowl** to strike it, and **drag** to tilt the tray. Or use the keys 1 to 7 and the arrows.
  **Play for me** does both. With Shift, an arrow tilts it just a little, and every other key does
  what it does without. A key that then types a digit or a question mark is taken as that.
- On a touch screen, one finger can hold a tilt while another taps a bowl or any button.
- With **Move**, drag a bowl, or press its number and then the arrows.
- **Hold a bowl** with the jug to lower its note, or with the siphon to raise it. Its card does the
  same by the milliliter or by the note.
- **Rock** and **Swirl** move the tray for you. Match a bowl's own rate to make it spill.
- **Retune** puts every bowl back as you last left it. It doesn't still the water, so drops that are
  in the air still land, and water that's still sloshing can spill again.
- **Keep** (C) makes the chord as it stands your tuning. It works while the tray moves, strikes
  nothing and interrupts nothing. Drops that are in the air aren't kept, and any that a bowl catches
  are new wandering. While every bowl is as you tuned it, Keep and Retune do nothing.
- Tuning starts from the water that's there. So one touch of the jug makes a spill part of the
  tuning, and Retune no longer undoes it.
- Start from a chord, or add, move and take away up to seven bowls. Your tray is kept for your next
  visit as you tuned it, without its spills, and a link passes it on.
- When a chord, a link, Keep, Undo or another tab replaces a tuning of yours, it's put on a shelf.
  The menu lists it under the chords, on this visit and later ones. Nothing ever leaves the shelf.
- A chord, a link, a shelved tuning or a reload starts its own count of water, with a dry tray. Undo
  brings back the count that its tray had. Keep goes on with the same count, but its Undo is like any
  other: it brings back the tray as it was at the press, with its loop paused.
- A bowl that's taken away can be put back for ten seconds, on the same tray. It has its old number
  and place, unless another bowl has taken them.

The score beside the tray draws each bowl's two tones. A dotted line marks where the bowl was tuned.
Note names that would collide move apart, or into two columns, and bowls on one note share a name.

## Looping

**Record** (L) waits for your first blow or tilt, and the loop starts there. A second press sets its
length, and it repeats at once. Pressing again before you've played anything cancels.

- A loop lasts 1 to 30 seconds, and closes itself at 30. A press before 1 ends the recording there
  and then, and the loop comes round when its second is up.
- It records your blows by tap, key, card or Strike them all, by bowl number and to the millisecond.
  It records the tilts that you hold, twenty times a second and in 28 steps each way. A tilt that
  you're already holding starts it at once.
- It records nothing else: not Play for me, Rock or Swirl, the taps that come with tuning or choosing
  a tray, or a number key that has no bowl.

**With a loop there, Record adds a layer,** and starts the loop if it's paused. The layer closes one
round after its first blow or tilt, or at your next press. Its blows first repeat a round after you
played them.

- There are four layers at most, and each keeps its first 100 blows. The page says when you meet
  either limit.
- Any layer can be muted or removed. Removing the last leaves no loop. If another is being recorded
  just then, that's closed first, and stays.
- A removal can be undone for ten seconds, and the layer goes back in its old place. If four are
  there or on their way, the offer stays. If you've begun a new loop since, that one is shelved. The
  offer goes when a link, a shelved tuning or Undo brings another tray.

**The loop strikes the real bowls and tilts the real tray,** so its notes follow the water, and its
tilts can spill. A blow for a missing bowl is silent, but kept.

- A tilt that you hold overrides the loop's. Otherwise the newest unmuted layer that holds a tilt at
  that moment wins. Rock and Swirl add to it. The tray takes one tilt in each frame, as it does from
  your hand.
- K pauses the loop, or plays it from its start. Pausing, or choosing another tray, first closes any
  recording.
- The loop keeps the water's time, so it waits in a hidden tab, and never catches up in a burst.

**The loop, with its mutes, is saved, linked and shelved with the tray,** and comes back paused. A
layer is saved once it has closed, and leaving the page closes it. A link has at most 8,000
characters, if the site's own address has under a thousand.

- Choosing a chord keeps the loop going on the new bowls. A link, a shelved tuning or Undo brings
  its own loop, or none.
- A loop that's replaced, also by another tab, goes on the shelf with its tray, even a plain chord.
  A loop that gives way to the very same loop hasn't been replaced. The menu shows which entries have
  a loop.

## The rules

Each rule is in bold, and under it is how much of it is proved. A frame is one redrawing of the page.
A tray's or a loop's text is the form in which it's saved, linked and shelved. REVIEWS.md lists the
known bugs.

**Water is counted in whole milliliters, and whatever leaves a bowl arrives in another or on the tray.**
Siphoning, retuning and taking a bowl away all put the water on the tray. So does a drop that doesn't
get clear of its own bowl, as at the tray's edge. A chord, a link, a shelved tuning or Undo
brings another tray, with a count of its own. The proofs are about one tray at a time.

- Proved: the water in the bowls, in the air and on the tray always adds up to the total. Only
  pouring raises that total, as when Retune tops a bowl up. Only the mop lowers it, by just what lay
  on the tray, and nothing else takes water off the tray. No bowl holds less than nothing or more
  than fits. Pouring into, siphoning, moving or removing one bowl leaves the others as they were.
- Proved, as time passes: a bowl spills only while its water stands above the rim, and then at a rate
  that's set by how far. Its drops carry just what it lost. Each drop flies on until it comes down,
  and goes into the other bowl that's under it, as far as it fits, or else onto the tray. No bowl
  gains water in any other way. A frame moves the tray on by all the time that it's given.
- Only tested: measuring that time, how high the water stands when a spill is worked out, that
  tilting the tray is what brings it above the rim, where a drop is thrown, and the figures that the
  page shows.

**A spill never changes how the player tuned the tray.** A bowl's mark is the water that the player
last left in it, or kept.

- Proved: pouring, siphoning and Keep set the mark, and neither time, moving a bowl nor Retune
  changes it. Retune brings each bowl to its mark, and puts any surplus on the tray. Drops that are
  in the air still land afterward. Neither time nor Retune changes the tray's text, which reads back
  as the same bowls in the same places, each filled to its mark.
- Checked by the compiler: only the bar that counts the water can mop, and only it and the keyboard
  can retune.
- Only tested: storing that text, and putting back a bowl that was taken away.

**Keeping a chord moves no water, and changes no bowl's note. Until the tuning is changed again,
Retune, a reload and a link each give every bowl exactly the water that it held at the press.**

- Proved: keeping a chord sets each bowl's mark to the water that it holds. It leaves each bowl's
  water, slosh and tones as they were, and so too the drops, the puddle and the total. If every bowl
  is at its mark, the tray doesn't change at all. Whatever spills afterward, Retune gives each bowl
  the water that was kept, and so does reading back the tray's text.
- Only tested: that the button and the key do this, the text's way through storage and a link, the
  dotted lines, and that nothing is struck or interrupted.
- If the browser has no room to save, the page says so.

**A reload gives the tuning that the player last set or kept, whatever they've done to a loop in any
tab.** A tab in which only the loop has changed saves that loop with the tuning that was saved last,
and goes on playing its own bowls. A tab in which the tuning is changed saves its own tuning and loop.
Choosing from the menu counts as that, even if the tab already had those bowls.

- Proved: a tab that's told that its tuning has been set saves just what it plays. Any other saves its
  loop with the saved tuning, if that can be read.
- Only tested: telling whether the tuning has been set, and reading and writing the save.

**Each round plays every blow of every unmuted layer exactly once, within a frame of its moment, and
never drifts.**

- Proved: in any frame of up to a second, a running loop moves on by just the time that it's given,
  plays each unmuted blow whose moment falls in that time once, and plays no other. That includes a
  layer that closes itself during the frame. A paused loop plays nothing.
- Proved: each frame gives the loop its time once, and what's lost in rounding that to milliseconds
  is carried to the next. Each blow that's played in a frame is queued to be sounded, unless its bowl
  is missing.
- Proved: a loop lasts 1 to 30 seconds, and has at most four layers of at most 100 blows. Its tilt is
  that of the newest unmuted layer that holds one, and the player's hand overrides it.
- Only tested: sounding a loop's first blows as it starts, and any that fall due between frames as
  the player does something.
- Also only tested: what's recorded and when, muting, removing and putting back, that the loop's tilt
  reaches the tray, and the layers' pictures.
- While the sound is still starting, as just after a reload, only the newest 24 blows and drips wait
  for it.

**A loop records only the tilts that the player's own hand makes.** A drag starts from level, or from
the tilt that the arrow keys hold, however the tray is moving.

- Checked by the compiler: the tray's own tilt is only read to move the water, to draw the tray, and
  to find what's under a pointer.
- Only tested: that a drag records the same as on a still tray, under Rock, Swirl, Play for me, the
  loop and the tray's own swing.

**Playing a loop changes neither the loop, the tuning, nor the total of water.**

- Proved: playing a frame changes none of them, except to add a layer whose recording has just
  closed. Neither recording, pausing nor playing changes a layer that's there, or the loop's length.

**A loop that's saved, linked or shelved comes back exactly as it was.**

- Proved: every loop reads back from its text just as it was, with its mutes and tilts, and that text
  has at most 6,817 characters. A loop that's loaded is the one that was given, and is paused.
- Only tested: joining that text to the tray's, storing it, and the length of the whole link.

**A tuning or a loop is never lost by being replaced.**

- Proved: adding a tray to the shelf puts it there, and pushes no other off. A save is marked for the
  shelf if it has a loop, or a tuning other than a plain chord, that's neither in the new save nor
  what this tab was playing when it last saved.
- Checked by the compiler: only one function calls for another tray or loop, only one keeps a chord,
  and only one puts back a layer, which can bring its old loop with it.
- Only tested: that those three shelve what they replace, that the shelf is stored, that a tab
  shelves a marked save before it overwrites it, and that nothing is overwritten while the browser
  has no room for the shelf.

**Scrolling the page never changes the water, the tuning or the tray's motion.** A finger sets a slider
by a tap or a drag along it, but not by a swipe that scrolls, or a touch that stops the page gliding.
Turning the wheel during a drag doesn't add to the drag.

- Only tested, from every control and under every tool. Stopping a glide was only tried by hand.

**Each pitch follows where that bowl's water lies.**

- Proved: a bowl's tones are worked out from its size, its water, and how far that has sloshed in any
  direction. Level water gives one tone, and a dry bowl sings its own note. Water that leans further
  never raises either tone. In a bowl that's at least a tenth full, a lean of a hundredth of the wall
  or more splits the note in two. This covers water that leans by up to half of the wall's height.
- Proved: each frame sends off both of every bowl's present tones to be sounded, and the synthesizer
  aims each bowl's sound at the tones that it's given.
- Only tested: that more water lowers the note at all, how far the tones fall, how the water moves
  and that it never leans further than that, turning pitches into hertz, and the picture.

**Adding water to a still bowl never raises its note.**

- Proved: at any given lean, more water never raises either tone, whether it's poured or lands as a
  drop. Adding it doesn't stir the water, and never raises the bowl's resting pitch or the note that's
  nearest to it.
- Only tested: that the jug and the cards pour when they say so, that a still bowl on a level tray
  stays still, and that a higher pitch is always more hertz, which is tried for every pitch that a
  bowl can have.

**Bowls stay on the tray and never overlap.**

- Proved, even for a tray from a link: no point is inside two bowls' rims, and every point inside a
  rim is on the tray.
- Proved: the search for a free spot only gives up when the tray would refuse every spot.
- Only tested: that the tray never refuses a spot that's clear, and how near the one that's found is.

**The score's names can be read, and the page fits a window as narrow as 320 pixels.**

- Proved: each name is given a line of its own, within the score's height.
- Only tested: that the lettering fits that line, that an uncrowded name stays put, and that the page
  fits.

No proof reaches the sound itself. Getting blows and tones to the synthesizer, and the samples that it
makes, are only tested. The proofs say nothing of code that stops with an error, and those about frames
rely on Stet's experimental model of a page. Four things are checked at run time: an amount of water
is never negative, a layer is only put back where it fits, the score is at least a line high, and a
frame is from 0 to 1 second long. The page counts any gap of over a quarter of a second as a quarter,
so a loop falls behind the clock after a longer one.

The physics is a sketch. Water weighs on the wall by the fourth power of its height, as in a wine
glass, but the sloshing is slowed down and the constants were chosen to make it playable.

## What the tests do

The synthesizer's tests measure its samples, and compare them with tones that are worked out by hand.
The page tests drive the page in Chromium, and read back its figures and the pixels of both canvases.
test/listen.mjs taps a bowl in the built site, and listens at the speakers for one tone while it's
level, for a note that bends as it rings, and for both tones once it's tilted. Then it listens for the
first of 400 blows that a loop plays in one frame. The looper is compared with a model on generated
steps, and its blows are counted under even and uneven frames. test/fit.mjs measures the score's names,
the controls and the notices in windows of many sizes, with a scroll bar. No test reads the lettering
on the tray or looks at the jug, the siphon and the mallet. The sound has been measured, but not judged
by ear. Touch has only been emulated, and Shift with the keypad was only tried by hand.

## The code

It's all in site/src.

| For | See |
|-|-|
| The rules, with their claims | pitch, bowl, tray and shelf |
| What the tray's claims are stated in | footprint and passing |
| The loop, with its claims | layer, looper, ranks, stopwatch and playback |
| What the loop's claims are stated in | rounds |
| The text that's saved or linked, with its claims | setup, arrangement, notation and saving |
| Motion and music | spring, swing, drop, flow, instrument, score, chords and phrases |
| Sound | sound/voice and sound/synth, which sound/speaker runs on the audio thread |
| Pictures | camera, labels and paint/ |
| The page's state | session, hands, fingers, performer, looping, cupboard, keeping and commands |
| Markup | app and views/ |

The page uses Stet's look, icons, menus, dialog, toasts, tooltips and shortcuts. It leaves out these:

- extra/data_table, since the cards are seven controls to play, with nothing to sort or filter.
- extra/sortable, since a bowl is dragged to a place, and not into an order.
- extra/undo, which steps back through a whole document. Here one removal is undone, and what was
  recorded since stays.
- extra/gestures, which joins all fingers into one motion and reports a tap when it's lifted. Here
  each finger has its own job, and a bowl has to sound as it's touched.
