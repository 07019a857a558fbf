// A design as text, such as "heart-2211…", to save or to put in a link. It has the id of the
// request whose roof it's on, and a digit for each panel's shade and baffle.
import ./catalog { Request }
import ./commission { Commission }
import ./roof { Turn }
import ./weather { Shade }

part proofs/link

pub fn encode(roof_id: Str, drawn: Commission) -> Text {
  claim result.bytes == roof_id.bytes + ['-'] + digits_for(drawn)

  var digits = ""
  for panel, shade in drawn.design {
    digits.push('0' + u8(Int(shade) + 3 * Int(drawn.roof.baffles[panel])))
  }

  "{roof_id}-{digits}"
}

pub type Refusal = unmakeable | plain_green

// Anyone can write a link, so this refuses a design that the roofer couldn't make, or needn't.
pub fn decode(code: Str) -> Request {
  // A link can choose only the design and the foreman's baffles. The roof, the allowance, the route
  // and the pace are those of the request that it names.
  claim if succeeds {
    result.id == catalog.custom_id and any base in catalog.requests {
      base.id == code.cut('-').0
        and result.pace == base.pace
        and result.commission.roof.is_built_like(base.commission.roof)
        and identical(result.commission.stops, base.commission.stops)
    }
  }

  claim if succeeds {
    code.cut('-').1 is some(digits) and spells(digits, result.commission)
  }

  claim if fails :unmakeable {
    every drawn: Commission {
      not (catalog.find(code.cut('-').0) is some(base) and is_code_for(code, base, drawn))
    }
  }

  claim if fails :plain_green {
    code.cut('-').1 is some(digits) and digits.bytes.all(digit => digit is '2' | '5' | '8')
  }

  base = catalog.find(code.cut('-').0) else fail Refusal.unmakeable
  commission = read_on(base, code) else fail Refusal.unmakeable
  if commission.sheets_needed() == 0 { fail Refusal.plain_green }

  catalog.custom(base.pace, commission)
}

// Reads a code for this request's roof. It accepts plain green, since a draft may have only
// baffles.
pub fn read_on(base: Request, code: Str) -> Commission? {
  claim if result is some(drawn) {
    drawn.roof.is_built_like(base.commission.roof)
      and identical(drawn.stops, base.commission.stops)
      and code.cut('-').1 is some(digits)
      and spells(digits, drawn)
  }

  claim if result is none {
    every drawn: Commission { not is_code_for(code, base, drawn) }
  }

  (roof_id, some(digits)) = code.cut('-') else return none
  if roof_id != base.id or digits.size != base.commission.design.size { return none }

  var design = List<Shade>(), baffles = List<Turn>()
  for digit in digits.bytes {
    number = try digit.to_digit(10)
    design.push(Shade.all[number % 3])
    baffles.push(try Turn.all.get(number / 3))
  }

  prove every panel, digit in digits.bytes { digit == digit_for(design[panel], baffles[panel]) }
  prove every drawn: Commission {
    if is_code_for(code, base, drawn) { drawn.design == design and drawn.roof.baffles == baffles }
  }

  steered = base.commission.roof.with_baffles(baffles) catch _ { return none }
  prove every drawn: Commission {
    if is_code_for(code, base, drawn) { drawn.roof.water == steered.water }
  } by {
    if is_code_for(code, base, drawn) { roof.water_follows_from_baffles(drawn.roof, steered) }
  }

  base.commission.blank_on(steered).with_design(design)
}

spec fn digit_for(shade: Shade, baffle: Turn) -> u8 {
  match (baffle, shade) {
    (:straight, :bright) => '0'
    (:straight, :brown) => '1'
    (:straight, :green) => '2'
    (:left, :bright) => '3'
    (:left, :brown) => '4'
    (:left, :green) => '5'
    (:right, :bright) => '6'
    (:right, :brown) => '7'
    (:right, :green) => '8'
  }
}

spec fn digits_for(drawn: Commission) -> [u8] {
  range_list(0, drawn.design.size)
    .map(panel => digit_for(drawn.design[panel], drawn.roof.baffles[panel]))
}

spec fn spells(digits: Str, drawn: Commission) -> Bool {
  digits.size == drawn.design.size and every panel, shade in drawn.design {
    digits[panel] == digit_for(shade, drawn.roof.baffles[panel])
  }
}

// Whether the code spells this design, which was drawn on the request's own roof and route.
spec fn is_code_for(code: Str, base: Request, drawn: Commission) -> Bool {
  (roof_id, some(digits)) = code.cut('-') else return false
  roof_id == base.id
    and drawn.roof.is_built_like(base.commission.roof)
    and drawn.stops == base.commission.stops
    and spells(digits, drawn)
}
