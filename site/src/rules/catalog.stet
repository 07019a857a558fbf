// The designs that the town asks for. They're worked out when the page is built, so one that can't
// be reached, or is plain green, stops the build.
import ./commission { Commission }
import ./roof { Roof, Turn }
import ./stride { Pace }
import ./weather { Shade }

// `id` names a request in saved results and in links. `pace` is in stops a second. The commission
// has the foreman's baffles, so every request has a layout that works.
pub type Request {
  pub readonly key id: Text,
  pub readonly title: Text,
  pub readonly letter: Text,
  pub readonly pace: Pace,
  pub readonly commission: Commission,
}
  // There's always something to make, whether the request is the town's or came from a link.
  claim @commission.sheets_needed() > 0

pub const requests: List<Request> = [
  Request {
    id: "acorn",
    title: "The Acorn",
    letter: "Our town began under an oak, so we should like an acorn. Mind the panels in the tree's shade: they stay dry, and take a lifetime to turn brown.",
    pace: 1.8,
    commission: commission_from(3, """
      ---------  ---------
      sssss....  ....#....
      sssss....  ..#####..
      ssss.....  .#######.
      sss......  .#######.
      ss.......  ..ooooo..
      s........  ..ooooo..
      .........  ...ooo...
      .........  ....o....
      """),
  },
  Request {
    id: "heart",
    title: "The Heart",
    letter: "A great many couples will marry in this hall. Give them a heart. The gutter has two new spouts, and the copper under them ages faster.",
    pace: 2.2,
    commission: commission_from(4, """
      --v--v---  ---------
      ......sss  .##...##.
      .......ss  #oo#.#oo#
      .......ss  #ooo#ooo#
      ........s  .#ooooo#.
      .........  ..#ooo#..
      .........  ...###...
      """),
  },
  Request {
    id: "herring",
    title: "The Herring",
    letter: "Herring paid for this roof, and it is time we said so. Two streams meet on the way down, and what lies below them turns green in 36 years.",
    pace: 2.5,
    commission: commission_from(4, """
      ----v-v----  -----------
      sss.>.<..ss  ...###.....
      sss......ss  ..ooooo...#
      ss........s  .o#ooooo.##
      s..........  oooooooo###
      ...........  .ooooooo.##
      ...........  ..ooooo...#
      """),
  },
  Request {
    id: "ship",
    title: "The Ship",
    letter: "The founders came by sea. Please show their ship. The new gallery on the clock tower keeps the top of her mast out of the rain.",
    pace: 2.8,
    commission: commission_from(4, """
      -v-------v-  -----------
      ...sssss...  .....##....
      .>.sssss...  ....o#.....
      ....sss..<.  ...oo#o....
      ..>........  ..ooo#oo...
      ........<..  .oooo#ooo..
      ...........  .....#.....
      ...........  .#########.
      ...........  ..#######..
      """),
  },
  Request {
    id: "fox",
    title: "The Fox",
    letter: "A fox has raised cubs under the hall steps for as long as anyone can recall. The council has voted, narrowly, to honor her.",
    pace: 3.1,
    commission: commission_from(5, """
      ----v-v--v-  -----------
      ssss.......  .#.......#.
      sss.>......  .##.....##.
      sss...<....  .#ooooooo#.
      ss.......<.  .ooooooooo.
      s..........  ooo#ooo#ooo
      ...........  .##ooooo##.
      ...........  ...#ooo#...
      ...........  .....#.....
      """),
  },
  Request {
    id: "butterfly",
    title: "The Butterfly",
    letter: "For your masterpiece, something that takes ages to become itself and then does not last. You will need every trick that the water has taught you.",
    pace: 3.4,
    commission: commission_from(5, """
      -v-v-----v---  -------------
      .....sss...ss  .##..#.#..##.
      .>...sss...ss  #oo#..#..#oo#
      ...<..s..>..s  #ooo#.#.#ooo#
      .............  #ooooo#ooooo#
      ..>.......<..  .##ooo#ooo##.
      .............  ...#oo#oo#...
      .............  ..#oo#.#oo#..
      .............  ...##...##...
      """),
  },
  Request {
    id: "pail",
    title: "The Pail",
    letter: "The fire brigade would like its pail. With only two laps, the handle will not brown in time unless a stream runs down each side of it. We enclose some baffles, to turn the water.",
    pace: 2.4,
    commission: commission_from(
      2,
      drawing: """
        ---v-v---  ---------
        .........  .........
        ...L.R...  ...###...
        .........  ..#...#..
        .........  ..#...#..
        .........  .ooooooo.
        .........  .oo###oo.
        .........  ..ooooo..
        .........  ..ooooo..
        """,
      allowance: 3,
    ),
  },
  Request {
    id: "umbrella",
    title: "The Umbrella",
    letter: "It has rained on every anniversary so far, and we see no reason to expect a change. The spouts are in the wrong places, and there is not a baffle to spare.",
    pace: 2.8,
    commission: commission_from(
      2,
      drawing: """
        ----v-v-v--  -----------
        ........L..  .....#.....
        .......L...  ...#####...
        ....L.R....  ..oo#o#oo..
        ...L.......  .oo#ooo#oo.
        ...........  ooo#ooo#ooo
        ...........  .....#.....
        ...........  ...#.#.....
        ...........  ...###.....
        """,
      allowance: 5,
    ),
  },
  Request {
    id: "owl",
    title: "The Owl",
    letter: "An owl has attended every council meeting from the rafters, and has yet to say anything foolish. Her portrait has five streams to manage, and one of her wings will take two of them.",
    pace: 3.1,
    commission: commission_from(
      2,
      drawing: """
        --v-v-v-v-v--  -------------
        ....L.L......  ..#.......#..
        ...L.L.......  ..#########..
        .............  ..#o#ooo#o#..
        ..........R..  ..#o#ooo#o#..
        ..L.R...L....  ..#ooo#ooo#..
        .............  ..###ooo###..
        .............  ...##ooo##...
        .............  ....o...o....
        """,
      allowance: 8,
    ),
  },
]

pub fn find(id: Str) -> Request? {
  claim (result is none) == requests.all(request => request.id != id)
  claim if result is some(found) {
    found.id == id and any request in requests { identical(request, found) }
  }

  requests.first_where(request => request.id == id)
}

// No stop on a usual route is moved off a turning day, since none falls on one.
pub proof fn usual_routes_are_even() {
  claim every request in requests {
    every step, stop in request.commission.stops {
      stop.day == step * weather.anniversary / request.commission.stops.size
    }
  }
}

// An extra lap moves every stop, which could put a shade out of a panel's reach. The build tries
// each panel of each roof that offers one, so that covers citizens' designs as well as the town's.
claim extra_laps_keep_all_in_reach

const extra_laps_keep_all_in_reach = requests.all(
  request => request.commission.roof.takes_baffles() or keeps_its_reach(request.commission)
)

fn keeps_its_reach(usual: Commission) -> Bool {
  longer = Commission(usual.roof, usual.laps() + 1)
  for panel in 0..usual.design.size {
    for shade in Shade.all {
      if usual.allows(panel, shade) and not longer.allows(panel, shade) { return false }
    }
  }

  true
}

pub const custom_id = "custom"

// The request for a design that a player has drawn.
pub fn custom(pace: Pace, take commission: Commission) -> Request {
  proved require commission.sheets_needed() > 0

  Request {
    id: custom_id,
    title: "A Citizen's Design",
    letter: "This design was sent in by a member of the public. The foreman has been over it, and swears that it can be done.",
    pace,
    commission,
  }
}

pub fn after(id: Str) -> Request? {
  requests.get(1 + try requests.find_where(request => request.id == id))
}

// Each line has a row of the roof's plan and, beside it, that row of the design. In the plan, `L`
// and `R` are the foreman's baffles.
fn commission_from(laps: Int, drawing: Str, allowance: Size = 0) -> Commission {
  claim result.sheets_needed() > 0

  halves = drawing.lines().map(line => line.words().list())
  plan = halves.map(half => half[0]).join("\n")
  design = halves[1..].flat_map(half => half[1].bytes.map(shade_for))
  baffles = halves[1..].flat_map(half => half[0].bytes.map(baffle_for))
  steered = Roof(plan, allowance: allowance).with_baffles(baffles) catch _ {
    panic("the foreman's baffles break a rule")
  }

  commission = Commission(steered, laps).with_design(design) else panic("a design can't be reached")
  if commission.sheets_needed() == 0 { panic("a design is plain green") }
  commission
}

table shade_for(mark: u8) -> Shade {
  'o'  => :bright
  '#'  => :brown
  else => :green
}

table baffle_for(mark: u8) -> Turn {
  'L'  => :left
  'R'  => :right
  else => :straight
}
