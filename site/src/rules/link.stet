// A design as text, such as "heart-2211…", to save or to put in a link. It has the id of the
// request whose roof it's on, and a digit for each panel's shade.
import ./catalog { Request }
import ./weather { Shade }

pub fn encode(roof_id: Str, design: [Shade]) -> Text {
  "{roof_id}-{design.map(shade => "{Int(shade)}").join("")}"
}

pub type Refusal = unmakeable | plain_green

// Anyone can write a link, so this refuses a design that the roofer couldn't make, or needn't.
pub fn decode(code: Str) -> Request {
  // A link can choose only the design. The roof, the route and the pace are those of the request
  // that it names.
  claim if succeeds {
    result.id == catalog.custom_id and any base in catalog.requests {
      base.id == code.cut('-').0
        and result.pace == base.pace
        and identical(result.commission.roof, base.commission.roof)
        and identical(result.commission.stops, base.commission.stops)
    }
  }

  claim if succeeds {
    code.cut('-').1 is some(digits)
      and digits.size == result.commission.design.size
      and every panel, shade in result.commission.design { digits[panel] == '0' + Int(shade) }
  }

  claim if fails :plain_green {
    code.cut('-').1 is some(digits) and digits.bytes.all(digit => digit == '0' + Int(Shade.green))
  }

  (roof_id, some(digits)) = code.cut('-') else fail Refusal.unmakeable
  base = catalog.requests.first_where(request => request.id == roof_id) else fail Refusal.unmakeable
  var design = List<Shade>()
  for digit in digits.bytes { design.push(shade_for(digit) else fail Refusal.unmakeable) }
  commission = base.commission.with_design(design) else fail Refusal.unmakeable
  if commission.sheets_needed() == 0 { fail Refusal.plain_green }

  catalog.custom(base.pace, commission)
}

fn shade_for(digit: u8) -> Shade? { Shade.all.get(try digit.to_digit(10)) }
