# Reviews

## 2027-01-09, at afc1a93

I played the built site in Chromium, in real time. I tried Keep's cases 2 to 4, keys with the focus in
each kind of control, two tabs, five ways of leaving during a recording, full and blocked storage,
empty and cut links, undoing four layers, shelves of up to 2,000 entries, and a phone's screen. In
about 900 random steps, nothing panicked, the water always added up, and each Keep saved what the
cards showed. A loop was within a millisecond of its time after a minute of blows and Keeps. I didn't
listen to the sound, or try another browser or a real phone.

### Bugs, worst first

**1. An older tab takes a kept chord out of the save, though no tuning was changed in it.**

- Input: on a first visit, open the page in two tabs. In the first, rock the tray until it spills, let
  it settle and press Keep. Mine held 772, 633, 459, 379, 283 and 249 ml. In the second, press L, 1,
  and a second later L. Reload the first.
- Right: the kept water. The ticket and README.md say that a reload gives it until the tuning is
  changed again, and recording a loop doesn't change a tuning.
- Seen: D major, with 778, 643, 464, 383, 288 and 253 ml, and no notice in either tab. Muting a layer
  in the second tab does the same. The kept chord isn't lost: it's in the menu, as "Tuning 1".

**2. While Shift holds a slight tilt, the keys don't play.**

- Input: on a US keyboard, hold Shift and the left arrow, and press 1 to 6, A, L, or C once the chord
  has wandered.
- Right: they strike, record and keep, as they do with the arrow alone. The help suggests holding a
  slight tilt to hear the slowest beats, and the ticket says that Keep works while the tray moves.
- Seen: no bowl rings, Record doesn't start and nothing is kept. With Shift let go, 1 strikes again.

**3. A drag that begins during Swirl records the swirl's tilt as the player's.**

- Input: on a first visit at 1280 by 800, press Swirl, set Strength to 100%, and wait two seconds.
  Press L, press beside the bowls, drag 8 pixels to the right and hold. Press L a second later.
- Right: a tilt of 1 step to the right and 0 toward the player, which is what that drag records on a
  still tray. README.md says that Rock and Swirl aren't recorded.
- Seen: three tries held (5, −13), (−3, 13) and (−10, 7) for the whole round. That's about half of a
  full tilt, in a direction that the player never dragged.

### For the owner to decide

I saw each of these, and each may be meant.

- **The shelf can't be cleared, and every Keep over a tuning of your own adds to it.** With the
  fullest loop, 756 entries fill Chromium's storage. From then on Keep isn't saved. The page says so,
  but gives no way to make room. Long before that, the menu is a list of nearly identical names.
- **Undoing Keep ends another Undo.** Remove a layer, press C over a tuning of your own, and undo the
  Keep. The layer's own Undo goes at once, and the layer is neither in the loop nor on the shelf.
- **A link that's cut short can open as another tray, with no warning.** D major's link without its
  last character gives bowl 6 25 ml in place of 253. A 12-second loop whose blows all come early
  opens as one of 1.2 seconds.
- **One touch of the jug makes a bowl's spill part of the tuning,** with no Undo. After a spill and a
  tap, Retune gave bowl 1 771 ml in place of 778.
- **Retune doesn't still the water.** Pressed just after rocking a full bowl of 884 ml, it left 850
  five seconds later.
- **The chord menu's button keeps the keys.** Click it open and click it shut. Then 1, C and L do
  nothing until the focus moves.
