# A Century of Copper

A game in a web page. A roofer walks lap after lap of a town hall's copper roof while a hundred
years go by. New copper is bright, weathers to brown and ends green, and does so faster where more
water runs. Replace each panel on the right lap, and the weather paints the town's picture for its
anniversary. Then watch a time lapse in which the picture ripens, and fades back into green.

The town asks for nine designs, and for the last three you have to steer the water first. You can
also draw your own, and send it to a friend as a link.

It's written in Stet, whose pages are experimental. It has been tried only in Chromium.

    stet run --watch       # serves the page, and prints its address
    stet test --scripts    # needs Chromium and Python 3.10
    stet prove

## How to play

| To | Use |
|-|-|
| Replace the panel underfoot | Space, the button, or a press anywhere on the picture |
| Hurry | Hold → |
| Pause | P. While it's paused, → takes one step, and you can still replace panels |

A tag on a panel has the color that it needs in year 100, and a drop for each measure of water that
crosses it. The almanac gives the years in which to lay a sheet for each color, with both ends
included.

| Panel | Water | Brown after | Green after |
|-|-|-|-|
| Sheltered | None | 72 years | 144 years |
| Open | Rain | 36 | 72 |
| Gutter | Rain and a stream | 24 | 48 |
| Torrent | Rain and two streams | 18 | 36 |

The roof starts out old and green. You get a sheet for each panel that has to change, and five
spares. With the foreman's hints, a gold star marks each tag that's due on this lap, and the roofer
waits for your first press. Whenever there are more tags than sheets, the count of sheets says how
many you're short, with hints or without.

A perfect roof earns three stars, and a crown if the hints were never on and there was no extra lap.
Two stars allow one wrong panel for every six that had to change, and one star allows one for every
two. The browser keeps your best verdict on each of the town's designs, your drafts and your settings
for hints and sound. It doesn't keep a verdict on a citizen's design, or a century that's under way.
Once you've laid a sheet, the page asks before you abandon the century, reload or leave.

If your browser prefers less motion as the page loads, every time lapse opens paused at year 100, and
the bells ring once as yours does. Otherwise yours plays from year 0.

With forced colors, as in a contrast theme, an earned star is solid and the others are hollow. The
almanac and the brushes keep their three shades, and the almanac's row for the next tag has an outline.

In the studio, Clear can be undone for ten seconds. The design comes back underneath anything that
you've painted since. The studio won't send a plain green roof, and a link to one is refused.

If the browser won't copy a link, a notice under the studio's buttons shows the latest one, and a press
on it selects it all. The notice goes with its ×, with Escape while it has the focus, after a copy that
works, or when you leave the studio.

## An extra lap

The six roofs that take no baffles have a switch beside the letter, "An extra lap", for the town's
designs and for citizens'. It shares the same hundred years among one more lap of the same walk, which
gives more panels a second chance. The sheets, the spares, the water and the pace stay the same. The
letter's count of laps and the foreman's time lapse follow the switch at once.

It's off when the page loads, and whenever a design is chosen afresh. It's fixed once the century
begins. "Start over" and "Try this roof again" keep it, and after the latter it can be turned off.

A roof that's made with it earns its stars as usual, but never the crown. The studio and links
go by each roof's usual laps, and a link doesn't carry the switch.

The stops share the century evenly, except that none falls on the very first day of a year in which
the almanac changes color, since the almanac would be wrong on that day. The roofer comes a day later,
in the same year. That moves five stops on the Heart's roof with the extra lap, and no others.

## Baffles

The Pail, the Umbrella and the Owl have two laps each, and are out of reach until their streams are
moved. Their letters allow 3, 5 and 8 baffles. The other six roofs take none.

A baffle sits on a panel and points left or right. Every stream that crosses that panel moves one
column that way, in the row below. It counts even where no stream runs, and uses no sheet. A change is
refused, with its reason, if a baffle would point off the roof or sit in the bottom row, if there'd be
more than the letter allows, or if three streams would share a panel.

| To | Use |
|-|-|
| Choose a panel, and read what it needs | A press on it, or the arrow keys once the roof has the focus |
| Set or turn its baffle | Left or Right, or the L and R keys |
| Take its baffle away | Remove, or the Delete key |

A cross marks each panel whose color the route can't give with its present water, and the century
can't begin while there's one. Any layout with no cross will do. A crossed panel names the waters that
would do, out of those that some layout within the allowance could give it.

"Ask the foreman" replaces your baffles with a layout that works, and counts as having had hints, even
if you then change them. Baffles are fixed once the century begins. "Start over" and "Try this roof
again" keep both the baffles and the foreman's help, and choosing a design afresh drops both.

In the studio, the draft's baffles decide what can be painted, and a change that would put a painted
panel out of reach is refused. A draft keeps its baffles even with no paint. Clear takes only the
paint, and Undo leaves green any panel that has since gone out of reach.

A link carries the designer's baffles for the foreman alone, so whoever gets the design starts with
none. It's refused if they break a rule, or leave the design out of reach. A link has a digit for each
panel: 0 for bright, 1 for brown or 2 for green, plus 3 for a baffle that points left, or 6 for right.

## Limits

- **A century isn't saved,** since it takes only a few minutes, and the page asks before it's left. A
  crash loses it, and so does a phone that drops the tab.
- **The roofer doesn't slow down for a slow screen,** since you can pause and step. At six frames a
  second or fewer, a panel of the butterfly can be underfoot for just one frame.
- **A press lays its sheet as it goes down,** since the roofer may have moved on by the time that it
  comes up. So it counts even if it turns into a swipe, or was only meant to come back to the window.
- **A double press is two clicks or taps within half a second and 40 pixels,** with no key between
  them. If the first answers "Abandon this century?" or closes a notice, the second is ignored, whatever
  is underneath. After any other button that goes away, it's ignored on the picture and the hammer. A
  press that's later or farther counts, and so do all keys, and all quick presses during play. On an
  extremely slow device, a double tap on "Abandon" may still move the time lapse's slider underneath.

## The rules that it keeps

These are **proved**, in site/src/rules and in site/src/scene/patina.stet. They share two gaps:

- The proofs are about the rules, and not the page. It's only tested that a key or a click calls the
  right rule with the right values, and that the page shows and saves the answer.
- A proof covers the calls that return. It's only tested that nothing panics or hangs.

A *stop* is one place on the roofer's route, on a panel or on the ladder. A *layout* is a set of baffles.

### Weather

- **A panel only grows more weathered until it's replaced,** and never goes back a shade. Every panel
  is green by year 250, when the time lapse ends (panel.stet).
- **So does its color.** That only darkens until the panel turns green, and from then on only gets
  greener. At the anniversary it's plainly bright, brown or green, as the panel is (patina.stet). The
  streaks and the shine that are drawn over it are only tested, on one panel.
- **A panel's rate depends on its water.** It gets one measure of rain, unless it's sheltered, and one
  from each stream that crosses it. A stream crosses one panel in each row, and turns only where the
  roof or a baffle turns it (roof.stet). With one, two or three measures, a panel ages two, three or four
  times as fast as a dry one (panel.stet). Where each roof has its spouts and its shelter is only
  tested, as are the years in the table above.
- **The almanac is true.** Each of its rows gives every year from 0 to 99 just one color. A sheet that's
  laid at any stop in that year comes to that color, on any roof, with the extra lap or without
  (almanac.stet).
- **A time lapse never skips the anniversary,** and keeps moving as it plays, except while it lingers
  there (lapse.stet). That it stops lingering is only tested.

### Playing a century

- **The route is one unbroken walk,** which crosses each panel exactly once a lap (route.stet). Each
  step moves the date forward, and replaces nothing (job.stet).
- **Each replacement uses one sheet.** It makes the panel underfoot new, and touches no other. A
  press is refused only on the ladder, twice at one stop, with no sheets, or after the century, and
  then changes nothing. The sheets in stock and those that were laid always add up to those that were
  supplied (job.stet).
- **Every design can be reached on the roofer's actual route,** whether it's the town's, your own or
  from a link (commission.stet). The foreman makes it exactly, just by walking and pressing, and has all
  five spares left (foreman.stet). That's stop by stop, as when the game is paused. Doing it as he walks
  is only tested.
- **The hints are true.** One press can put a tagged panel right, and that's on this lap if it has a
  star. A press on a starred panel does so, and a press on any other tagged one doesn't. A cross that
  appears during a century never goes away (foreman.stet).
- **While there's no cross and no shortage, a perfect roof can still be made,** stop by stop, however
  you've played so far. A shortage means more tags than sheets, and once there is one, the roof can't
  be perfect (foreman.stet).
- **No frame carries the roofer over a panel that's due,** however slow the screen. From one or two
  stops before it, he takes over 0.22 seconds to get past it (stride.stet). This doesn't cover hurrying,
  or slowing down from it. How much of that time is left for your press is only tested.
- **A roof earns three stars just if it matches its design** (job.stet). Fewer stars follow from the
  number of wrong panels, as "How to play" says, and doing nothing earns none (verdict.stet). Counting
  the wrong panels is only tested.

### The extra lap

- **It adds just one lap,** and the route is still one unbroken walk that crosses each panel exactly
  once a lap (commission.stet).
- **It changes neither the roof nor the design,** and a roof that takes baffles can't have it. It starts
  off, and while it's off a century has the usual route (planning.stet), whose stops share the century
  evenly (catalog.stet). The dates of the longer route's stops, and that the pace stays the same, are
  only tested.
- **It puts no panel out of reach.** On each of the six roofs, a color that the usual route can give a
  panel, the longer one can too. The build checks that for every panel (catalog.stet).
- **It never earns the crown,** and costs no star (verdict.stet). When the switch is kept or dropped,
  and that it's fixed during a century, are only tested.

### Laying baffles

- **No layout breaks a rule for baffles,** whether it's yours, the foreman's, a draft's or a link's
  (roof.stet). Beside a letter, a change is refused only if it would break one, and then nothing
  changes. Setting one baffle changes no other (planning.stet). Which reason is given is only tested,
  and so is that "Remove all" always works there.
- **No century begins with a panel out of reach.** Beside a letter, a tagged panel has a cross just if
  no stop gives it its color with its present water. A century can begin just if there's no cross, and
  it's played under your own layout (planning.stet).
- **Each water that a cross names would do** (planning.stet). That it names all of those that baffles
  could bring, and no others, is only tested.
- **Every design has a layout that lets it begin,** within its allowance. You start with no baffles,
  and asking the foreman always leaves no cross. His help is remembered if you then change them
  (planning.stet). That it costs the crown is only tested.

### The studio and links

- **A design is taken just as it's drawn,** and painting one panel changes no other. A draft takes
  another lawful layout just if all its paint stays in reach (commission.stet).
- **A design that could be made on the usual route, under its own baffles, is never refused as out of
  reach** (job.stet). One that would need the extra lap, or other baffles, is refused.
- **A link that's accepted gives the design and the baffles that it spells,** with the allowance, the
  route and the pace of the roof that it names. Any design on one of the nine roofs and its usual route,
  except plain green, comes back from its link with its baffles. A link is called plain green only if
  all its panels are (link.stet).
- **Undo keeps each panel that's now bright or brown,** and gives the rest what they had before Clear,
  or leaves them green if that's now out of reach (commission.stet).

### Checked or tested

Types hold a design's pace to between 1 and 3.5 stops a second, and a frame to 0.2 seconds. Wherever
the compiler can't prove that, it's **checked at run time**.

These are **only tested**:

- There's time to press. The rules' tests make all nine designs, the first six with the extra lap too,
  and some linked ones, without pausing. They run at 1 to 240 frames a second, and with stutters. At
  60, each panel that's due is underfoot for at least 0.28 seconds, and at 30 for 0.25, unless you've
  just hurried. A slower screen may show it for just one frame.
- The Pail needs two baffles, the Umbrella has just one layout of five, and the Owl needs all eight. A
  test tries every way for the streams to run.
- The color changes smoothly from one shade to the next, over four years. A panel that turns just
  before the anniversary hurries to be done in time, and can seem to jump.
- That hints cost the crown if they were on at any time in the century.
- The controls, and what the page shows. The page tests play whole centuries, both paused and walking,
  and read back the figures, the almanac and the canvas's pixels.
- A double click or tap on an answer does just what one does, over the picture, the hammer, another
  button, the slider or the list of roofs. So does one on Undo or "Begin the century", over the picture.
- The almanac, the miniatures and the studio's brushes show each shade in the color that it has on the
  roof. test/colors.py compares screenshots of them with the canvas, and runs only with `--scripts`. It
  also checks that the marker for today hides none of the almanac's digits.
- With forced colors, dark and light, each verdict shows its own stars, and the almanac and the brushes
  show all that they usually do (test/forced_colors.py). That's Chromium's emulation, not a real theme.
- A link that can't be copied is all in view, covers no control and can be closed, in windows from 320
  wide (test/uncopied_link.py).
- The time lapse's slider is at least 200 pixels wide, on an upright phone from 320 wide, and on one
  that's on its side from 667 by 375. Where there's no room beside its buttons, it has a row to itself.

The scenery and the style sheet's other colors have only been looked at. The tests check when notes
are rung and hushed, on a fake speaker, but nobody has heard the real one.

## The code

- site/src/rules has the rules, with no state and no views.
- site/src/scene draws on the canvas, and has no state either.
- The proofs folder in each of those has lemmas, and promises that are played out only to be proved.
- game.stet, studio.stet and saved.stet in site/src have the state, and site/src/views has the markup.
- double_press.stet stops the second half of a double press before any view hears it.
- sound.stet chooses the notes, and speaker.stet plays them.

It uses Stet's look, icons, dialog and toasts. It leaves out widgets/shortcuts, whose commands run
once at a key press: hurrying lasts for as long as its key is held, and the few other keys are shown
on their buttons. Those for baffles work only while the roof or the baffles' buttons have the focus.
The extra lap's switch is a button, to match the one for hints. The notice for a link that can't be
copied isn't a toast, since it stays until it's closed, and a toast would cover a phone's buttons.
