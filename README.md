# A Century of Copper

This is a game in a web page, in which you paint a picture with nothing but weather. A roofer walks
lap after lap of a town hall's copper roof while a hundred years go by. New copper is bright,
weathers to brown and ends green. Replace each panel on the right lap, and the roof shows the town's
picture on its hundredth anniversary. The town asks for nine designs, and you can draw your own and
send it to a friend as a link.

## Play a first century

You need Stet, and Node 22.15 or later. Run this in the project's folder:

    stet run

1. Open the address that it prints, which is usually http://127.0.0.1:8080. The council's letter
   asks for an acorn, in "3 laps of the roof · 34 sheets and 5 spares".
2. Click "Begin the century". The roofer climbs his ladder and walks along the top row. In year 5 he
   stops on the acorn's stalk, and the page says "This panel is due. Press Space, or the roof, to
   replace it."
3. Press Space. The page says "Well timed. That will be brown in year 100.", and your 39 sheets
   become 38.
4. He won't wait again, so press Space whenever he's on a tag in a gold star. If he's too quick, P
   pauses him, and → then takes one step.

In year 100 the town gives its verdict, and a time lapse shows your picture ripen and fade into
green.

## What you can rely on

It's **proved** that a panel only weathers until it's replaced, that each replacement uses one
sheet, that the almanac and the hints are true, and that every design can be made on the roofer's
actual route. It's **only tested** that the controls call those rules, that the page shows and saves
their answers, and that there's time to press. [Proofs and tests](#proofs-and-tests) has the
details.

    stet prove
    stet test --scripts    # needs Chromium and Python 3.10, and takes about ten minutes

## The rules

### Weather

A panel gets one measure of rain unless it's sheltered, and one from each stream that crosses it. A
stream crosses one panel in each row, and turns only where the roof or a baffle turns it.

| Panel | Water | Brown after | Green after |
|-|-|-|-|
| Sheltered | None | 72 years | 144 years |
| Open | Rain | 36 | 72 |
| Gutter | Rain and a stream | 24 | 48 |
| Torrent | Rain and two streams | 18 | 36 |

The roof starts out old and green. A tag on a panel has the color that it needs in year 100, and a
drop for each measure of water. The almanac gives the years in which to lay a sheet for each color,
with both ends included.

### A century

| To | Use |
|-|-|
| Replace the panel underfoot | Space, the button, or a press anywhere on the picture |
| Hurry | Hold → |
| Pause | P. While it's paused, → takes one step, and you can still replace panels |

The route is one unbroken walk that crosses each panel once a lap. Its *stops*, on the panels and
the ladder, share the century evenly. The almanac would be wrong on the very first day of a year in
which it changes color, so a stop that would fall there comes a day later. That moves just five
stops, all on the Heart's roof with the extra lap.

You get a sheet for each panel that has to change, and five spares. A press uses one sheet, and
makes just the panel underfoot new. It's refused, and changes nothing, on the ladder, twice at one
stop, with no sheets, or after the century. A cross marks a panel that can no longer be put right.
When there are more tags than sheets, the count of sheets says how many you're short, with hints or
without.

With the foreman's hints, a gold star marks each tag that's due on this lap, and the roofer waits
for your first press. Once you've laid a sheet, the page asks before you abandon the century, reload
or leave.

### The verdict

A perfect roof earns three stars, and a crown if the hints were never on during the century and
there was no extra lap. Two stars allow one wrong panel for every six that had to change, and one
star allows one for every two. The browser keeps your best verdict on each of the town's designs,
your drafts, and your settings for hints and sound.

### An extra lap

The six roofs that take no baffles have the switch "An extra lap" beside the letter, for the town's
designs and for citizens'. It shares the same hundred years among one more lap of the same walk, and
the sheets, the water and the pace stay the same. The letter's count of laps and the foreman's time
lapse follow it at once. The studio and links always go by a roof's usual laps.

### Baffles

The Pail, the Umbrella and the Owl have two laps each, and are out of reach until their streams are
moved. Their letters allow 3, 5 and 8 baffles.

A baffle sits on a panel and points left or right. Every stream that crosses that panel moves one
column that way in the row below. A baffle counts even where no stream runs, and uses no sheet. A
change is refused, with its reason, if a baffle would point off the roof or sit in the bottom row,
if there'd be more than the letter allows, or if three streams would share a panel.

| To | Use |
|-|-|
| Choose a panel, and read what it needs | A press on it, or the arrow keys once the roof has the focus |
| Set or turn its baffle | Left or Right, or the L and R keys |
| Take its baffle away | Remove, or the Delete or Backspace key |

L, R, Delete and Backspace work only while the roof or the baffles' buttons have the focus.

Beside the letter, a cross marks each panel whose color the route can't give with its present water,
and any layout with no cross lets the century begin. A crossed panel names the waters that would do,
out of those that some layout within the allowance could give it. "Ask the foreman" replaces your
baffles with a layout that works, and counts as having had hints, even if you then change them.

The baffles and the extra lap are fixed during a century. "Start over" and "Try this roof again"
keep them and the foreman's help. A design starts with none of the three when the page loads, and
whenever it's chosen afresh.

### The studio and links

Each roof has its own draft, whose baffles decide what can be painted. A change of baffles that
would put a painted panel out of reach is refused. A draft keeps its baffles even with no paint, and
a damaged one opens blank.

Clear takes only the paint, and can be undone for ten seconds. The design comes back underneath
anything that you've painted bright or brown since, and a panel that has gone out of reach stays
green.

A link names a roof, and has a digit for each panel: 0 for bright, 1 for brown or 2 for green, plus
3 for a baffle that points left, or 6 for right. Its baffles are for the foreman alone. A link is
refused if they break a rule or leave the design out of reach. A plain green roof can't be sent, or
opened from a link.

If the browser won't copy a link, a notice under the studio's buttons shows the latest one, and a
press on it selects it all. The notice goes with its ×, with Escape while it has the focus, after a
copy that works, or when you leave the studio.

### Motion, contrast and double presses

If your browser prefers less motion as the page loads, every time lapse opens paused at year 100,
and the bells ring once as yours does. Otherwise yours plays from year 0.

With forced colors, an earned star is solid and the others are hollow. The almanac and the brushes
keep their three shades, and the almanac's row for the next tag has an outline.

A double press is two clicks or taps within half a second and 40 pixels, with no key between them.
If the first answers "Abandon this century?" or closes a notice, the second is ignored, whatever is
underneath. After any other button that goes away, it's ignored on the picture and the hammer. Every
other press counts, including all keys and all quick presses during play.

## Limits

- **A century isn't saved,** so a crash loses it, and so does a phone that drops the tab. A verdict
  on a citizen's design isn't saved either.
- **Some work goes without a warning.** Choosing a design afresh drops your baffles with no
  question, and so does coming back to it from the studio. Painting has no Undo, and Undo doesn't
  say when it brings back only part of a design.
- **A press lays its sheet as it goes down,** since the roofer may have moved on by the time that it
  comes up. So it counts even if it turns into a swipe, or was only meant to come back to the
  window.
- **The roofer doesn't slow down for a slow screen.** At six frames a second or fewer, a panel of
  the butterfly can be underfoot for just one frame.
- **He takes a moment to slow down after hurrying.** If you let go one stop before a panel that's
  due, it may be underfoot for only about 0.2 seconds.
- **A panel's color can seem to jump** if it turns just before the anniversary, since it hurries to
  be done in time.
- **On an extremely slow device,** a double tap on "Abandon" may still move the time lapse's slider
  underneath.
- **Only Chromium has been tried,** with touch and forced colors emulated, and Stet's pages are
  experimental. Nobody has tried a real phone or a screen reader, or listened to the sound.

## Proofs and tests

The proofs are in site/src/rules and site/src/scene/patina.stet. They cover the calls that return,
so it's only tested that nothing panics or hangs. Each sentence here is **proved** unless it says
otherwise.

- **Weather** (roof, panel, almanac). Water follows the rules above, and one, two or three measures
  age a panel two, three or four times as fast as none. No panel goes back a shade unless it's
  replaced, and all are green by year 250. The almanac gives each year from 0 to 99 one color, which
  is right for every stop in it. The table's years, and each roof's spouts and shelter, are only
  tested.
- **Color** (patina, lapse). A panel only darkens until it turns green, and then only gets greener.
  At the anniversary it plainly has its shade. A time lapse never skips that day, and keeps moving
  except while it lingers there. That it stops lingering is only tested, as are the streaks and the
  shine on one panel, and that a shade changes smoothly over four years.
- **The walk and the sheets** (route, catalog, job). The route, and what a press does or when it's
  refused, follow the rules above. Each step moves the date forward and replaces nothing, and no
  sheet is lost. The dates of the extra lap's route are only tested.
- **Every design can be made** (commission, foreman). The foreman makes it exactly, stop by stop,
  with all five spares left. So could you, from any point with no cross and no shortage, but never
  after a shortage.
- **The hints** (foreman). One press can put a tagged panel right, and a press while it's underfoot
  does so just if it has a star. A cross that appears during a century never goes away.
- **Speed** (stride). Unless he's hurrying or slowing from that, no frame carries the roofer over a
  panel that's due, and from one or two stops before it he takes over 0.22 seconds to get past it.
- **The verdict** (job, verdict). A roof earns three stars just if it matches its design, and doing
  nothing earns none. Stars and the crown follow the rules above. Counting the wrong panels, and
  noticing hints or the foreman's help, are only tested.
- **The extra lap** (commission, planning, catalog). It starts off, adds just one lap, changes
  neither roof nor design, and never goes with baffles. The build checks that it puts no color out
  of reach of any panel. Its pace, and when it's kept, dropped or fixed, are only tested.
- **Baffles** (roof, planning). No layout breaks a rule, and setting one baffle changes no other.
  Beside a letter, you start with none, and only a change that would break a rule is refused, which
  changes nothing. The crosses are just the panels that are out of reach. A century can begin just
  if there's none, and has your own layout. The foreman leaves no cross, and his help is remembered.
  Each water that a cross names would do. That it names just those that baffles could bring is only
  tested, as are a refusal's reason and that "Remove all" always works there.
- **The studio** (commission, job). A design is taken just as it's drawn, and painting one panel
  changes no other. Which layouts a draft takes, and which panels Undo brings back, follow the rules
  above. No design that could be made on the usual route, under its own baffles, is refused as out
  of reach.
- **Links** (link). An accepted link gives the design and baffles that it spells, with its roof's
  allowance, route and pace. Any design on one of the nine roofs and its usual route comes back from
  its link, except plain green, and no other is called that.

Types hold a design's pace to between 1 and 3.5 stops a second, and a frame to 0.2 seconds. Wherever
the compiler can't prove that, it's **checked at run time**.

These are **only tested** too:

- All nine designs, the first six with the extra lap too, and some linked ones are made without
  pausing, at 1 to 240 frames a second and with stutters. A panel that's due is underfoot for at
  least 0.28 seconds at 60 frames a second, and for 0.25 at 30, unless you've just hurried.
- The Pail needs two baffles, the Umbrella has just one layout of five, and the Owl needs all eight.
- The page tests play the example above, whole centuries and double presses. They read back the text
  and the canvas's pixels, and listen on a fake speaker.
- The time lapse's slider is at least 200 pixels wide, in a row of its own if need be, on phones
  from 320 wide, or from 667 by 375 on their side.
- The scripts check forced colors, that each swatch matches the canvas, that the almanac's marker
  hides no digit, and that the middle mouse button does nothing. They also check that an uncopied
  link is all in view and covers no control, in windows from 320 wide.

The scenery and the style sheet's other colors have only been looked at.

## The code

The page is in site/src, and starts at app.stet, which also opens a link.

- rules/ has the rules, with no state and no views. Its proofs/ has code that exists only to be
  proved.
- game.stet has the phase, and every move from one phase to another.
- The rest of the state is in letter.stet (the request, its baffles and the extra lap), century.stet
  (the walk and the hammer), playback.stet (the time lapse), studio.stet (the drafts) and
  saved.stet.
- keys.stet, pointer.stet and strokes.stet take the player's input, and leaving.stet asks before
  work is lost.
- double_press.stet stops stray presses, going by `data-acts-on-press` and `role="alert"` in the
  views.
- views/ has the markup, with the frame loop in stage.stet, and words.stet has the remarks and
  refusals.
- picture.stet chooses what the canvas shows in each phase, and scene/ draws it, with no state.
- sound.stet chooses the notes, and speaker.stet plays them.

Tests are beside the code, and share helpers.tests or rules/helpers.tests. The scripts in test/
drive Chromium through chromium.py, for what a page test can't set or see. A spec function or a
test's model, such as `column_in` or `spot`, is kept apart from the code that it checks, so that one
slip can't change both.

The page uses Stet's look, icons, dialog and toasts. It leaves out widgets/shortcuts, whose commands
run once at a key press, since hurrying lasts for as long as its key is held. The switches are
buttons, so that Enter works them while Space is the hammer. The notice for a link that can't be
copied isn't a toast, since it stays until it's closed, and a toast would cover a phone's buttons.
