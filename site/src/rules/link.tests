import ./commission { Commission }

// A draft as the studio starts it.
fn blank_for(base: Request) -> Commission {
  Commission(base.commission.roof, base.commission.laps())
}

test "a design comes back from its code, unless it's plain green" (strokes: List<(u8, Shade)>) {
  base = catalog.requests[each(0..catalog.requests.size)]
  var drawn = if each(false, true) { blank_for(base) } else { base.commission }
  for (panel, shade) in strokes { _ = drawn.paint(panel % drawn.design.size, shade) }
  if drawn.design.all(shade => shade == :green) {
    expect decode(encode(base.id, drawn.design)) fails :plain_green
  } else {
    expect decode(encode(base.id, drawn.design)).commission == drawn
  }
}

test "a blank roof is refused, and is accepted with any one panel that the studio will paint" {
  base = catalog.requests[each(0..catalog.requests.size)]
  blank = blank_for(base)
  expect decode(encode(base.id, blank.design)) fails :plain_green
  for panel in 0..blank.design.size {
    for shade in [Shade.bright, :brown] {
      var drawn = copy blank
      if drawn.paint(panel, shade) {
        expect decode(encode(base.id, drawn.design)).commission == drawn
      }
    }
  }
}

test "a damaged code is refused" {
  rest = "2".repeat(71)
  expect decode("acorn-1{rest}") succeeds
  expect decode(
    each(
      "",
      "acorn",
      "acorn-{rest}",
      "acorn-11{rest}",
      "acorn-3{rest}",
      "acorn-é{rest}",
      "oak-1{rest}",
    )
  ) fails :unmakeable
}

// The herring's panel 27 is under a torrent, where brown needs a sheet between years 64 and 82. The
// roofer passes it in year 61, and not again until year 86.
test "a code for a design that can't be reached is refused" {
  (before, after) = ("2".repeat(27), "2".repeat(38))
  expect decode("herring-{before}0{after}") succeeds
  expect decode("herring-{before}1{after}") fails :unmakeable
}
