# Reviews

## 2027-01-08, of 0ed5da3

One bug was found. "Step N" is where the roofer stands after N steps, in a century that was paused as
it began, and (R, C) is row R and column C, counted from 1.

### Bug: a double click on "Keep working" lays a sheet, and can spoil the roof

- **Input.** In a 1280 by 800 window, begin the acorn. Press at step 12, and go on to step 92, where
  the roofer is back on (1, 5). Click "Start over", and then double-click "Keep working".
- **The right answer.** The dialog closes on the same roof, with 38 sheets, as it does after one
  click. The player has just chosen to keep their work, and aimed no press at the roof. A sheet can't
  be taken back.
- **What it did.** It replaced (1, 5), which was right and has no later chance. There are 37 sheets,
  and the page says "Oh dear. That will be bright, not brown." A century that was otherwise played
  perfectly ended as "A fine likeness", with 71 of 72 panels right. With one click it was perfect.
- It's the same when the dialog comes from a design in the header or from "Draw your own", and at 1920
  by 1080. A double tap does it on a 390 by 750 phone, after a design in the header. At step 13 it only
  wastes a spare.

### For the owner to decide

Each of these looks deliberate, but can cost a player something.

- **Should Undo say when it brings back only part of a design?** On the pail's roof in the studio, point
  baffles left at (2, 4) and right at (2, 6), and paint the town's pail, which takes 31 sheets. Then
  Clear, "Remove all" and Undo. It comes back with 25 sheets, with no message, and the other six panels
  are lost. README.md allows this.
- **Should a press that's meant for something else lay a sheet?** The game pauses when its window loses
  the focus, and a click on the picture to come back replaces the panel underfoot. At step 92 above,
  that spoils the roof. On a phone, a swipe that starts on "Replace panel" lays a sheet too.
- **Should a citizen's design keep its stars?** The ticket offers the extra lap for citizens' designs,
  and says of the stars that "they're kept". Case 6 earns three, and nothing is saved. Nor is any other
  verdict on a citizen's design.
- **Should the roofer slow down sooner after hurrying?** On the acorn, let go of → at step 98. The panel
  that's due at step 99 is underfoot for about 0.2 seconds, against over 0.5 when it's let go a step
  earlier. The proof about time to press leaves this out.

### What was tried

All of it was on the served page, in Chromium. Nothing else went wrong.

- **Whole centuries.** All nine designs, and the first six with the extra lap, were played stop by stop
  from a separate model of the route and the almanac, with each panel on a lap chosen at random from
  those that suit it. All were perfect, and only those without the extra lap got the crown. So was the
  butterfly as the roofer walks, with the extra lap and 0.2 seconds to react.
- **Edges.** 1, 5, 6, 17, 18 and 34 wrong panels on the acorn, the heart's moved stop in year 28, the
  ticket's cases 2 and 6, and case 7's link. The model agrees that the extra lap puts no color out of
  reach.
- **Baffles.** 450 random changes on the three roofs agreed with the model on crosses, refusals and
  baffles left. Three streams on a panel were refused.
- **Links.** Twenty, among them empty, cut short, in capitals, badly escaped, 8,000 digits long, with
  other parameters, out of reach and plain green.
- **Saved work.** Damaged drafts, verdicts and settings, storage that's full or blocked, two tabs on one
  draft, hints turned on from another tab, and two Clears followed by two Undos.
- **Controls.** Double clicks on Begin, Next and "Try this roof again" on every roof, keys in the dialog,
  a stroke that ends off the canvas or has a right click in it, the time lapse's slider, and phones
  upright and on their side.

Sound, other browsers and screen readers weren't tried. Nor were the two limits in README.md, which are
already settled.
