// The game doesn't call this. It plays out the sending of a design, and is proved to return true.
part of link

// Any design but plain green, on a request's own roof and route, comes back from its link.
pub fn whatever_is_sent_is_accepted(roof_id: Str, drawn: Commission) -> Bool {
  claim result

  base = catalog.find(roof_id) else return true
  if drawn.roof != base.commission.roof or drawn.stops != base.commission.stops { return true }
  if drawn.sheets_needed() == 0 { return true }

  code = encode(roof_id, drawn.design)
  spec digits = drawn.design.map(digit_for)
  prove code.cut('-').0 == roof_id and code.cut('-').1 is some(rest) and rest.bytes == digits
  prove every panel, shade in drawn.design {
    shade_for(digits[panel]) == shade and base.commission.allows(panel, shade)
  }

  prove is_makeable(code)
  prove any panel in 0..digits.size { drawn.design[panel] != :green and digits[panel] != '2' }
  linked = decode(code) catch _ { return false }
  linked.commission.design == drawn.design
}
