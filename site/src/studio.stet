// The state of the studio, where players draw designs of their own. Each roof has its own draft.
import widgets/toasts
import ./rules/catalog { Request }
import ./rules/commission { Commission }
import ./rules/link
import ./rules/roof { Roof, Turn }
import ./rules/weather { Shade }
import ./saved
import ./words

// The request whose roof and route are being drawn on.
pub var base = catalog.requests[0]
pub var brush = Shade.bright

// With the brush put down, a press only chooses a panel for a baffle.
pub var holds_brush = true
pub var cursor = 0
pub var paint_refusal = ""
pub var baffle_refusal = ""

pub live draft = draft_on(@base)
pub live code = link.encode(@base.id, @draft)

pub live barred_panels = List
  .filled_by(@draft.design.size, panel => panel)
  .filter(panel => not @draft.allows(panel, @brush))

// A roof starts blank if it has no draft, or its draft is damaged.
fn draft_on(request: Request) -> Commission {
  link.read_on(request, saved.draft_codes.get(request.id) else "")
    else request.commission.blank_on(request.commission.roof.without_baffles())
}

fn keep(request: Request, drawn: Commission) {
  saved.keep_draft(request.id, link.encode(request.id, drawn))
}

pub fn choose_roof(id: Str) {
  @base = catalog.find(id) else return
  choose_panel(0)
  choose_brush(@brush)
}

pub fn choose_brush(shade: Shade) {
  @brush = shade
  @holds_brush = true
  @paint_refusal = ""
}

pub fn put_brush_down() {
  @holds_brush = false
  @paint_refusal = ""
}

fn choose_panel(panel: Int) {
  @cursor = panel
  @baffle_refusal = ""
}

pub fn paint(panel: Int) {
  choose_panel(panel)
  if not @holds_brush { return }
  var painted = copy @draft
  if painted.design[panel] == @brush { return }
  if painted.paint(panel, @brush) {
    @paint_refusal = ""
    keep(@base, painted)
  } else {
    @paint_refusal = words.refused_paint(@brush)
  }
}

pub fn set_baffle(turn: Turn) {
  steered = @draft.roof.with_baffle(@cursor, turn) catch refusal {
    @baffle_refusal = words.refused_baffle(refusal)
    return
  }

  steer(steered)
}

pub fn remove_baffles() { steer(@draft.roof.without_baffles()) }

fn steer(steered: Roof) {
  if @draft.with_roof(steered) is some(changed) {
    @paint_refusal = ""
    @baffle_refusal = ""
    keep(@base, changed)
  } else {
    @baffle_refusal = words.paint_out_of_reach
  }
}

pub action clear() {
  overlap if running

  (request, cleared) = (copy @base, copy @draft.design)
  @baffle_refusal = ""
  keep(request, @draft.blank_on(@draft.roof))
  if not await toasts.show_with_button("Design cleared", "Undo") { return }

  var restored = draft_on(request)
  restored.restore(cleared)
  keep(request, restored)
}

pub fn move_cursor(right: Int, down: Int) {
  choose_panel(@draft.roof.panel_beside(@cursor, right, down))
}
