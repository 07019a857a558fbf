// A design as text, such as "heart-2211…", to save or to put in a link. It has the id of the
// request whose roof it's on, and a digit for each panel's shade.
import ./catalog { Request }
import ./commission { Commission }
import ./weather { Shade }

part proofs/link

pub fn encode(roof_id: Str, design: [Shade]) -> Text {
  claim result.bytes == roof_id.bytes + ['-'] + design.map(digit_for)

  "{roof_id}-{design.map(shade => "{Int(shade)}").join("")}"
}

pub type Refusal = unmakeable | plain_green

// Anyone can write a link, so this refuses a design that the roofer couldn't make, or needn't.
pub fn decode(code: Str) -> Request {
  // A link can choose only the design. The roof, the route and the pace are those of the request
  // that it names.
  claim if succeeds {
    result.id == catalog.custom_id and any base in catalog.requests {
      base.id == code.cut('-').0
        and result.pace == base.pace
        and identical(result.commission.roof, base.commission.roof)
        and identical(result.commission.stops, base.commission.stops)
    }
  }

  claim if succeeds {
    code.cut('-').1 is some(digits)
      and digits.size == result.commission.design.size
      and every panel, shade in result.commission.design { digits[panel] == '0' + Int(shade) }
  }

  claim if fails :unmakeable { not is_makeable(code) }
  claim if fails :plain_green {
    code.cut('-').1 is some(digits) and digits.bytes.all(digit => digit == '0' + Int(Shade.green))
  }

  (roof_id, some(digits)) = code.cut('-') else fail Refusal.unmakeable
  base = catalog.find(roof_id) else fail Refusal.unmakeable
  var design = List<Shade>()
  for digit in digits.bytes { design.push(shade_for(digit) else fail Refusal.unmakeable) }
  commission = base.commission.with_design(design) else fail Refusal.unmakeable
  if commission.sheets_needed() == 0 { fail Refusal.plain_green }

  catalog.custom(base.pace, commission)
}

fn shade_for(digit: u8) -> Shade? { Shade.all.get(try digit.to_digit(10)) }

spec fn digit_for(shade: Shade) -> u8 {
  match shade {
    :bright => '0'
    :brown => '1'
    :green => '2'
  }
}

spec fn is_makeable(code: Str) -> Bool {
  (roof_id, some(digits)) = code.cut('-') else return false
  base = catalog.find(roof_id) else return false
  digits.size == base.commission.design.size and every panel, digit in digits.bytes {
    shade_for(digit) is some(shade) and base.commission.allows(panel, shade)
  }
}
