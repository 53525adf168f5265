# Reviews

Bugs 1 to 5 have since been fixed, and so have the score's overlapping names. Bug 6 is still open.

## 2027-01-09, at afc1a93

I played the built site in Chromium, in real time. I tried Keep's cases 2 to 4, keys with the focus in
each kind of control, two tabs, five ways of leaving during a recording, full and blocked storage,
empty and cut links, undoing four layers, shelves of up to 2,000 entries, and a phone's screen. In
about 900 random steps, nothing panicked, the water always added up, and each Keep saved what the
cards showed. A loop was within a millisecond of its time after a minute of blows and Keeps. I didn't
listen to the sound, or try another browser or a real phone.

### Bugs, worst first

**1. An older tab takes a kept chord out of the save, though no tuning was changed in it.**

- Input: on a first visit, open the page in two tabs. In the first, rock the tray until it spills, let
  it settle and press Keep. Mine held 772, 633, 459, 379, 283 and 249 ml. In the second, press L, 1,
  and a second later L. Reload the first.
- Right: the kept water. The ticket and README.md say that a reload gives it until the tuning is
  changed again, and recording a loop doesn't change a tuning.
- Seen: D major, with 778, 643, 464, 383, 288 and 253 ml, and no notice in either tab. Muting a layer
  in the second tab does the same. The kept chord isn't lost: it's in the menu, as "Tuning 1".

**2. While Shift holds a slight tilt, the keys don't play.**

- Input: on a US keyboard, hold Shift and the left arrow, and press 1 to 6, A, L, or C once the chord
  has wandered.
- Right: they strike, record and keep, as they do with the arrow alone. The help suggests holding a
  slight tilt to hear the slowest beats, and the ticket says that Keep works while the tray moves.
- Seen: no bowl rings, Record doesn't start and nothing is kept. With Shift let go, 1 strikes again.

**3. A drag that begins during Swirl records the swirl's tilt as the player's.**

- Input: on a first visit at 1280 by 800, press Swirl, set Strength to 100%, and wait two seconds.
  Press L, press beside the bowls, drag 8 pixels to the right and hold. Press L a second later.
- Right: a tilt of 1 step to the right and 0 toward the player, which is what that drag records on a
  still tray. README.md says that Rock and Swirl aren't recorded.
- Seen: three tries held (5, −13), (−3, 13) and (−10, 7) for the whole round. That's about half of a
  full tilt, in a direction that the player never dragged.

### For the owner to decide

I saw each of these, and each may be meant.

- **The shelf can't be cleared, and every Keep over a tuning of your own adds to it.** With the
  fullest loop, 756 entries fill Chromium's storage. From then on Keep isn't saved. The page says so,
  but gives no way to make room. Long before that, the menu is a list of nearly identical names.
- **Undoing Keep ends another Undo.** Remove a layer, press C over a tuning of your own, and undo the
  Keep. The layer's own Undo goes at once, and the layer is neither in the loop nor on the shelf.
- **A link that's cut short can open as another tray, with no warning.** D major's link without its
  last character gives bowl 6 25 ml in place of 253. A 12-second loop whose blows all come early
  opens as one of 1.2 seconds.
- **One touch of the jug makes a bowl's spill part of the tuning,** with no Undo. After a spill and a
  tap, Retune gave bowl 1 771 ml in place of 778.
- **Retune doesn't still the water.** Pressed just after rocking a full bowl of 884 ml, it left 850
  five seconds later.
- **The chord menu's button keeps the keys.** Click it open and click it shut. Then 1, C and L do
  nothing until the focus moves.

## 2027-01-09, a second look, at bff6221

I played the built site in Chromium, and looked where the first review didn't: the sound, touch,
Keep's cases 5 to 7, Move, Back, a hidden tab, links opened together, and six sizes of screen. At the
speakers, all nine sizes of bowl were within a cent of their cards at four levels of water, and 70
quick blows didn't clip. Keep's cases held, with a shorter wander before 6 and 7. Forty random drags
with Move left no bowl overlapping. Seven minutes of the fullest loop with Play for me showed no
slowing. Touch was emulated, so bugs 4 and 5 should be confirmed on a real phone. I measured the sound
but didn't hear it. The bugs are numbered on from the first review's, whose three are still open.

### Bugs, worst first

**4. On a phone, scrolling the page from a card's slider changes the tuning, and the old one is lost.**

- Input: on a first visit with a touch screen of 390 by 800, press Swirl, then Still, and then Keep.
  Mine kept 799 ml in bowl 1. Scroll to the cards. Put a finger near the right end of bowl 1's slider,
  away from its knob, and swipe straight up to scroll further.
- Right: the page scrolls, and bowl 1 still holds 799 ml. The ticket says that a reload gives the kept
  water "until I change my tuning again", and the player only scrolled.
- Seen: the page scrolled, and bowl 1 rang and went to 1,650 ml. That was saved at once, and a reload
  gave 1,650. There's no Undo, Retune is disabled, and the shelf is empty, so the 799 is nowhere. The
  same swipe from Strength starts the tray rocking, and it spills. A bare slider in Chromium jumps in
  the same way, but here that overwrites the only copy of the player's work.

**5. On a phone, Record does nothing while another finger holds the tray.**

- Input: on the same screen, tap Record. Drag the tray and hold it tilted. A second later, tap Record
  with another finger.
- Right: the loop closes at that tap. README.md says that "a second press sets its length", and that
  "each finger has its own job".
- Seen: two taps were ignored, and it went on recording. It closed only after I let go of the tray
  and tapped again, at 4.2 seconds. Nor does Record start under a held tilt, though README.md says
  that "a tilt that you're already holding starts it at once". Swirl ignores the second finger too.
  That finger does strike a bowl.

**6. Of two links that load at the same moment, one is neither saved nor shelved.**

- Input: load `?tray=0.19.0.0.201` and `?tray=0.19.0.0.202` in two tabs at once, as opening a folder
  of bookmarks might. Reload each.
- Right: the tray whose save was replaced is on the shelf, as README.md says of one that another tab
  replaces.
- Seen: five times of five, one was in neither the save nor the shelf. Its tab's address had been
  cleared, so a reload gave the other link's tray, with no notice. With the loads 50 ms or more apart,
  none of 15 tries lost one. The tuning that was there before the links was always shelved, and the
  lost tray can be had from its link again, so this is slight.

### For the owner to decide

I saw each of these, and each may be meant.

- **After a click on a card's slider, the arrows tune that bowl, and don't tilt the tray.** The
  number keys still strike, so it seems that the keyboard is playing. Holding the left arrow for 30
  repeats took bowl 1 from 1,109 to 1,078 ml, and saved that, with no Undo.
- **A double click on a × removes two bowls, or two layers,** since another slides under the pointer.
  Each can be undone for ten seconds.
- **Stopping Play for me also stops a Swirl that the player had started before it.**
- **Spills are silent until the sound has been woken, as by a blow.** On a first visit, Swirl spilled
  41 ml with no drip heard.
- **On a phone that's held sideways, four layers push Record below the screen.** At 667 by 375, the
  score is then 70 pixels high, and its note names overlap.
