# Reviews

## 2027-01-08, of 0ed5da3

One bug was found. "Step N" is where the roofer stands after N steps, in a century that was paused as
it began, and (R, C) is row R and column C, counted from 1.

### Bug: a double click on "Keep working" lays a sheet, and can spoil the roof

- **Input.** In a 1280 by 800 window, begin the acorn. Press at step 12, and go on to step 92, where
  the roofer is back on (1, 5). Click "Start over", and then double-click "Keep working".
- **The right answer.** The dialog closes on the same roof, with 38 sheets, as it does after one
  click. The player has just chosen to keep their work, and aimed no press at the roof. A sheet can't
  be taken back.
- **What it did.** It replaced (1, 5), which was right and has no later chance. There are 37 sheets,
  and the page says "Oh dear. That will be bright, not brown." A century that was otherwise played
  perfectly ended as "A fine likeness", with 71 of 72 panels right. With one click it was perfect.
- It's the same when the dialog comes from a design in the header or from "Draw your own", and at 1920
  by 1080. A double tap does it on a 390 by 750 phone, after a design in the header. At step 13 it only
  wastes a spare.

### For the owner to decide

Each of these looks deliberate, but can cost a player something.

- **Should Undo say when it brings back only part of a design?** On the pail's roof in the studio, point
  baffles left at (2, 4) and right at (2, 6), and paint the town's pail, which takes 31 sheets. Then
  Clear, "Remove all" and Undo. It comes back with 25 sheets, with no message, and the other six panels
  are lost. README.md allows this.
- **Should a press that's meant for something else lay a sheet?** The game pauses when its window loses
  the focus, and a click on the picture to come back replaces the panel underfoot. At step 92 above,
  that spoils the roof. On a phone, a swipe that starts on "Replace panel" lays a sheet too.
- **Should a citizen's design keep its stars?** The ticket offers the extra lap for citizens' designs,
  and says of the stars that "they're kept". Case 6 earns three, and nothing is saved. Nor is any other
  verdict on a citizen's design.
- **Should the roofer slow down sooner after hurrying?** On the acorn, let go of → at step 98. The panel
  that's due at step 99 is underfoot for about 0.2 seconds, against over 0.5 when it's let go a step
  earlier. The proof about time to press leaves this out.

### What was tried

All of it was on the served page, in Chromium. Nothing else went wrong.

- **Whole centuries.** All nine designs, and the first six with the extra lap, were played stop by stop
  from a separate model of the route and the almanac, with each panel on a lap chosen at random from
  those that suit it. All were perfect, and only those without the extra lap got the crown. So was the
  butterfly as the roofer walks, with the extra lap and 0.2 seconds to react.
- **Edges.** 1, 5, 6, 17, 18 and 34 wrong panels on the acorn, the heart's moved stop in year 28, the
  ticket's cases 2 and 6, and case 7's link. The model agrees that the extra lap puts no color out of
  reach.
- **Baffles.** 450 random changes on the three roofs agreed with the model on crosses, refusals and
  baffles left. Three streams on a panel were refused.
- **Links.** Twenty, among them empty, cut short, in capitals, badly escaped, 8,000 digits long, with
  other parameters, out of reach and plain green.
- **Saved work.** Damaged drafts, verdicts and settings, storage that's full or blocked, two tabs on one
  draft, hints turned on from another tab, and two Clears followed by two Undos.
- **Controls.** Double clicks on Begin, Next and "Try this roof again" on every roof, keys in the dialog,
  a stroke that ends off the canvas or has a right click in it, the time lapse's slider, and phones
  upright and on their side.

Sound, other browsers and screen readers weren't tried. Nor were the two limits in README.md, which are
already settled.

## 2027-01-08, a second look, of 18f0826

The code is the same as above, so that bug is still there. Three more were found, and they're given
worst first. None of them is in the rules of weather, water or sheets.

### Bug: a double click on "Abandon" paints over a saved draft

- **Input.** In a 1920 by 1080 window, open the studio, paint rows 4 and 5 of the acorn's roof brown,
  and reload. Begin the acorn, and press at step 12. Click "Draw your own", and then double-click the
  middle of "Abandon".
- **The right answer.** The studio opens on the draft as it was saved, as it does after one click. The
  player agreed to lose the century, and aimed no press at the draft.
- **What it did.** It painted (4, 9) bright, over the brown, and saved the draft that way. Painting has
  no Undo. On an 820 by 1180 tablet, a double tap painted (8, 8) of a blank draft.
- It depends on what's under the button. Nothing was painted at 1280 by 800, 1440 by 900 or 390 by 750.
  It's like the bug with "Keep working", but it changes saved work, and in another screen.

### Bug: a link that can't be copied runs off the screen, in a notice that a mouse or finger can't close

- **Input.** Deny the page the clipboard, or open it in a plain `<iframe>` on another site. In the
  studio, paint (7, 5), and click "Copy a link".
- **The right answer.** The notice shows the whole link, since that's now the only way to send the
  design, and it can be closed.
- **What it did.** "This browser wouldn't copy it. The link is …" runs off the right of the window, with
  the `?design=` and over a third of the digits out of sight. Its × is off the screen too, at x = 1511 in
  a window 1280 wide, and at 704 on a phone 390 wide. It's the same at 1920 by 1080.
- The notice doesn't time out, and a tap, a swipe or Escape doesn't close it. It stays through the next
  century, where it covers "Start over" on a 390 by 750 phone, even with the page scrolled to its end.
  More tries pile up more notices. Tab and Enter do close one, and a triple click selects all its text.

### Bug: with high contrast, every roof shows three stars, and the almanac has no colors

- **Input.** Turn on forced colors, as a contrast theme of Windows does. (This was Chromium's emulation
  of `forced-colors: active`.) Begin the acorn, and let the century end with no press.
- **The right answer.** No stars, since README.md says that doing nothing earns none. During the
  century, the almanac says which years give which color.
- **What it did.** It showed three solid white stars over "A puzzling roof". In the header, designs with
  none, one and three stars all look the same.
- The almanac is bare years on black, with no marker for today. "0–27" means brown in the Sheltered row
  and green in the Open row, and only a tooltip tells them apart. The roof and the miniatures keep their
  colors.

### For the owner to decide

- **Should the page ask before it drops a layout of baffles?** Lay the owl's eight, so that there's no
  cross, click "Draw your own", and then go back to the owl. There are 11 crosses and no baffles, with
  no question and no Undo. README.md allows this, though a century with one sheet laid is asked about.
- **Should the time lapse's slider be wider on a phone?** For its 250 years it has 91 pixels on a phone
  390 wide, 61 at 360, and 21 at 320, where it's little more than its knob.

### What was tried

All of it was on the built page, in Chromium. Nothing else went wrong.

- **From the studio to a friend.** On all nine roofs, 1,440 random presses of the brushes, with random
  baffles among them, gave just the links that a separate model expected. Each link was read from the
  real clipboard, opened in a fresh profile, and played to a perfect roof. Copying works over plain HTTP.
- **The waters that a cross names.** 101 crosses, under twelve layouts on the three roofs, agreed with a
  search of every way for the streams to run.
- **Sound,** measured at the real audio output but not heard: the hammer, the bells, muting during the
  bells, and turning it on again.
- **A slow screen.** At 2, 6 and 15 frames a second, the butterfly was played without pausing, and each of
  its 69 panels was drawn underfoot on its first due lap. At 2 and 6 that can be for one frame, as
  README.md says.
- **Leaving and coming back.** Back after leaving a century, and a change of the address's fragment
  during a linked one, both kept the century. Two minutes of the opening time lapse leaked nothing.
- **Controls.** Double clicks on "Send it to the council", and on Clear with Undo or × coming up under
  the pointer. Enter held on Begin and on the hammer. Hurrying with a second finger on the hammer, with
  a finger that slides off, and across a pause. Keys after the focused button has gone.
- **Screens.** At nine sizes, no button comes up under the hammer, Pause or Step as the century ends. A
  phone that's turned during a century keeps the roof and the hammer in view. Windows from 1 by 1 to
  5120 by 1440, at up to four times the density, raised no error.

Other browsers, real phones and screen readers still haven't been tried.
