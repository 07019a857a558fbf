// The game doesn't call this. It plays out the sending of a design, and is proved to return true.
part of link

// Any design but plain green, on a request's own roof and route, comes back from its link with the
// baffles that it was drawn under.
pub fn whatever_is_sent_is_accepted(roof_id: Str, drawn: Commission) -> Bool {
  claim result

  base = catalog.find(roof_id) else return true
  if not drawn.roof.is_built_like(base.commission.roof) { return true }
  if drawn.stops != base.commission.stops or drawn.sheets_needed() == 0 { return true }

  code = encode(roof_id, drawn)
  spec digits = digits_for(drawn)
  prove code.cut('-').0 == roof_id and code.cut('-').1 is some(rest) and rest.bytes == digits
  prove is_code_for(code, base, drawn)
  prove any panel in 0..digits.size {
    drawn.design[panel] != :green and not (digits[panel] is '2' | '5' | '8')
  }

  linked = decode(code) catch _ { return false }
  linked.commission.design == drawn.design and linked.commission.roof.baffles == drawn.roof.baffles
}
