import ./commission { Commission }
import ./helpers {
  each_request, each_request_with_baffles, each_request_without_baffles, request_for,
}

// A draft as the studio starts it.
fn blank_for(base: Request) -> Commission {
  Commission(base.commission.roof.without_baffles(), base.commission.laps())
}

test "a design comes back from its code, unless it's plain green" (strokes: List<(u8, Shade)>) {
  base = each_request()
  var drawn = if each(false, true) { blank_for(base) } else { base.commission }
  for (panel, shade) in strokes { _ = drawn.paint(panel % drawn.design.size, shade) }
  if drawn.design.all(shade => shade == :green) {
    expect decode(encode(base.id, drawn)) fails :plain_green
  } else {
    expect decode(encode(base.id, drawn)).commission == drawn
  }
}

test "a blank roof is refused, and is accepted with any one panel that the studio will paint" {
  base = each_request()
  blank = blank_for(base)
  expect decode(encode(base.id, blank)) fails :plain_green
  for panel in 0..blank.design.size {
    for shade in [Shade.bright, :brown] {
      var drawn = copy blank
      if drawn.paint(panel, shade) { expect decode(encode(base.id, drawn)).commission == drawn }
    }
  }
}

test "a damaged code is refused" {
  rest = "2".repeat(71)
  expect decode("acorn-1{rest}") succeeds
  expect decode(
    each(
      "",
      "acorn",
      "acorn-{rest}",
      "acorn-11{rest}",
      "acorn-3{rest}",
      "acorn-é{rest}",
      "oak-1{rest}",
    )
  ) fails :unmakeable
}

// The herring's panel 27 is under a torrent, where brown needs a sheet between years 64 and 82. The
// roofer passes it in year 61, and not again until year 86.
test "a code for a design that can't be reached is refused" {
  (before, after) = ("2".repeat(27), "2".repeat(38))
  expect decode("herring-{before}0{after}") succeeds
  expect decode("herring-{before}1{after}") fails :unmakeable
}

// A code for the umbrella's roof, which is plain green but for these panels.
fn umbrella_with(digits: [(Int, Str)]) -> Text {
  panels = List.filled_by(88, panel => Text(digits.first_where(it => it.0 == panel)?.1 else "2"))
  "umbrella-{panels.join("")}"
}

// Panel 36 can be brown only if a baffle on panel 26 sends it a stream.
test "a code carries its baffles, and is refused if its design is out of reach under them" {
  code = umbrella_with([(26, "5"), (36, "1")])
  linked = decode(code).commission
  expect linked.roof.baffles[26] == :left and linked.roof.baffles_left() == 4
  expect encode("umbrella", linked) == code
  expect decode(umbrella_with([(26, each("2", "8")), (36, "1")])) fails :unmakeable
}

test "a code whose baffles break a rule is refused, with paint or without" {
  last = (87, each("0", "2"))
  expect decode(umbrella_with([(0, "5"), last])) fails :unmakeable
  expect decode(umbrella_with([(10, "8"), last])) fails :unmakeable
  expect decode(umbrella_with([(80, "8"), last])) fails :unmakeable
  expect decode(umbrella_with([(1, "9"), last])) fails :unmakeable
  expect decode(umbrella_with([(4, "8"), (16, "8"), (8, "5"), (18, "5"), last])) fails :unmakeable
  six = List.filled_by(6, at => (66 + at, "8"))
  expect decode(umbrella_with(six + [last])) fails :unmakeable
  expect decode(umbrella_with(six[..5] + [(87, "0")])) succeeds
}

test "a code can't put a baffle on a roof that takes none" {
  base = each_request_without_baffles()
  rest = "2".repeat(base.commission.design.size - 2)
  expect decode("{base.id}-2{rest}0") succeeds
  expect decode("{base.id}-8{rest}0") fails :unmakeable
}

test "a code with baffles and no paint is a draft, but not a request" {
  code = umbrella_with([(26, "5")])
  expect decode(code) fails :plain_green
  expect read_on(request_for("umbrella"), code)?.roof.baffles[26] == :left
  expect read_on(request_for("ship"), code) is none
}

test "a design comes back from its code under any baffles" (changes: List<(u8, Turn, Shade)>) {
  base = each_request_with_baffles()
  var drawn = blank_for(base)
  for (place, turn, shade) in changes {
    panel = place % drawn.design.size
    _ = drawn.paint(panel, shade)
    steered = drawn.roof.with_baffle(panel, turn) catch _ { continue }
    drawn = drawn.with_roof(steered) else continue
  }

  expect read_on(base, encode(base.id, drawn)) == drawn
}

test "a very long code is refused" {
  expect decode("owl-{"5".repeat(1_000_000)}") fails :unmakeable
}
