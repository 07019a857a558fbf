// A design as text, such as "heart-2211…", to save or to put in a link. It has the id of the
// request whose roof it's on, and a digit for each panel's shade.
import ./catalog { Request }
import ./weather { Shade }

pub const custom_id = "custom"

pub fn encode(roof_id: Str, design: [Shade]) -> Text {
  "{roof_id}-{design.map(shade => "{Int(shade)}").join("")}"
}

// Anyone can write a link, so this is none for a design that the roofer couldn't make.
pub fn decode(code: Str) -> Request? {
  // A link can choose only the design. The roof, the route and the pace are those of the request
  // that it names.
  claim if result is some(linked) {
    linked.id == custom_id and any base in catalog.requests {
      base.id == code.cut('-').0
        and linked.pace == base.pace
        and identical(linked.commission.roof, base.commission.roof)
        and identical(linked.commission.stops, base.commission.stops)
    }
  }

  claim if result is some(linked) {
    code.cut('-').1 is some(digits)
      and digits.size == linked.commission.design.size
      and every panel, shade in linked.commission.design { digits[panel] == '0' + Int(shade) }
  }

  (roof_id, some(digits)) = code.cut('-') else return none
  base = try catalog.requests.first_where(request => request.id == roof_id)
  var design = List<Shade>()
  for digit in digits.bytes { design.push(try Shade.all.get(try digit.to_digit(10))) }

  Request {
    id: custom_id,
    title: "A Citizen's Design",
    letter: "This design was sent in by a member of the public. The foreman has been over it, and swears that it can be done.",
    pace: base.pace,
    commission: try base.commission.with_design(design),
  }
}
