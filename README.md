# A Century of Copper

A game in a web page. A roofer walks lap after lap of a town hall's copper roof while a hundred
years go by. New copper is bright, weathers to brown and ends green, and does so faster where more
water runs. Replace each panel on the right lap, and the weather paints the town's picture for its
anniversary. Then watch a time lapse in which the picture ripens, and fades back into green.

The town asks for six designs. You can also draw your own, and send it to a friend as a link.

It's written in Stet, whose pages are experimental. It has been tried only in Chromium.

    stet run --watch    # serves the page, and prints its address
    stet test           # needs Chromium
    stet prove

## How to play

| To | Use |
|-|-|
| Replace the panel underfoot | Space, the button, or a press anywhere on the picture |
| Hurry | Hold → |
| Pause | P. While it's paused, → takes one step, and you can still replace panels |

A tag on a panel has the color that it needs in year 100, and a drop for each measure of water that
crosses it. The almanac gives the years in which to lay a sheet for each color.

| Panel | Water | Brown after | Green after |
|-|-|-|-|
| Sheltered | None | 72 years | 144 years |
| Open | Rain | 36 | 72 |
| Gutter | Rain and a stream | 24 | 48 |
| Torrent | Rain and two streams | 18 | 36 |

The roof starts out old and green. You get a sheet for each panel that has to change, and five
spares. With the foreman's hints, a gold star marks each tag that's due on this lap, and the roofer
waits for your first press.

A perfect roof earns three stars, and a crown if the hints were never on. Two stars allow one wrong
panel for every six that had to change, and one star allows one for every two. The browser keeps your
best verdicts, your drafts and your settings, but not a century that's under way.

## The rules that it keeps

These are **proved**, in site/src/rules. A proof about a call covers the calls that return, so that
nothing panics or hangs is only tested.

- **A panel only grows more weathered until it's replaced,** and never goes back a shade. Every panel
  is green by year 250, when the time lapse ends (panel.stet). Walking on changes no panel's history,
  and moves the date forward until the century is over (job.stet).
- **Each replacement uses one sheet.** It makes the panel underfoot new, and touches no other. A
  refused one changes nothing. The sheets in stock and those that were laid always add up to those
  that were supplied (job.stet).
- **A panel's rate depends on its water.** That's a measure for rain, unless it's sheltered, and one
  for each stream that crosses it (roof.stet). Each day adds one unit of wear, and one more for each
  measure (panel.stet). Tracing the streams from a roof's plan is only tested.
- **Every design can be reached on the roofer's actual route,** whether it's the town's, your own or
  from a link. A commission can't hold any other kind (commission.stet). For any commission, the
  foreman ends with exactly its design and all five spares, by the same two moves that a player has
  (foreman.stet).
- The almanac's years agree with the weather (almanac.stet), and a time lapse that's playing never
  skips the anniversary (lapse.stet).

These are **only tested**:

- The route is one unbroken walk, which crosses each panel once a lap.
- The hints, the roofer's speed, the verdict that a roof gets, links, and what's saved.
- The controls, and what the page shows. The page tests play whole centuries, and read back the
  figures, the almanac and the canvas's pixels.

The scenery has only been looked at. The code for sound runs in the tests, but nobody has heard it.

## The code

- site/src/rules has the rules, with no state and no views.
- site/src/scene draws on the canvas, and has no state either.
- game.stet, studio.stet and saved.stet in site/src have the state, and site/src/views has the markup.

It uses Stet's look, icons, dialog and toasts. It leaves out widgets/shortcuts, whose commands run
once at a key press: hurrying lasts for as long as its key is held, and there are only three keys,
each of which is shown on its button.
