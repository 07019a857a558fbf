// The state of the studio, where players draw designs of their own. Each roof has its own draft.
import widgets/toasts
import ./rules/catalog { Request }
import ./rules/commission { Commission }
import ./rules/link
import ./rules/weather { Shade }
import ./saved

// The request whose roof and route are being drawn on.
pub var base = catalog.requests[0]
pub var brush = Shade.bright
pub var cursor = 0
pub var remark = ""

pub live draft = draft_on(@base)
pub live code = link.encode(@base.id, @draft)

pub live barred_panels = List
  .filled_by(@draft.design.size, panel => panel)
  .filter(panel => not @draft.allows(panel, @brush))

// A roof starts blank if it has no draft, or its draft is damaged.
fn draft_on(request: Request) -> Commission {
  link.read_on(request, saved.draft_codes.get(request.id) else "")
    else request.commission.blank_on(request.commission.roof.without_baffles())
}

pub fn choose_roof(id: Str) {
  @base = catalog.find(id) else return
  @cursor = 0
  @remark = ""
}

pub fn choose_brush(shade: Shade) {
  @brush = shade
  @remark = ""
}

pub fn paint(panel: Int) {
  @cursor = panel
  var painted = copy @draft
  if painted.design[panel] == @brush { return }
  if painted.paint(panel, @brush) {
    @remark = ""
    saved.keep_draft(@base.id, link.encode(@base.id, painted))
  } else {
    @remark = "The roofer never passes that panel at a time that would leave it {@brush.name}."
  }
}

pub action clear() {
  overlap if running

  (request, cleared) = (copy @base, copy @draft.design)
  saved.keep_draft(request.id, "")
  if not await toasts.show_with_button("Design cleared", "Undo") { return }

  var restored = draft_on(request)
  restored.restore(cleared)
  saved.keep_draft(request.id, link.encode(request.id, restored))
}

pub fn move_cursor(right: Int, down: Int) {
  @cursor = @draft.roof.panel_beside(@cursor, right, down)
}
