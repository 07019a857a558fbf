// The studio's tools.
import browser
import icons { Icon }
import widgets/toasts
import ../game
import ../rules/catalog
import ../rules/link
import ../rules/weather { Shade }
import ../studio
import ./baffle_controls { BaffleControls }
import ./terms { Terms }

fn send() {
  game.take_up(link.decode(studio.code) catch _ { panic("the studio's own design was refused") })
}

pub view Easel() {
  var uncopied_link: Text? = none
  live sheets = studio.draft.sheets_needed()

  action copy_link() {
    skip if running

    address = "{window.origin}{window.location.pathname}?design={studio.code}"
    if await Clipboard.write(address) {
      @uncopied_link = none
      toasts.show("Link copied. Whoever opens it gets your design to roof.", kind: :success)
    } else {
      @uncopied_link = address
      Window.focus("uncopied-link")
      Window.scroll_into_view("uncopied-link")
    }
  }

  fn close_notice() {
    @uncopied_link = none
    Window.focus("copy-link")
  }

  <article class="letter">
    <h2>"Your own design"</h2>
    <p>
      "Drag over the roof to paint it as it should look in year 100. A cross marks a panel that the roofer's route can't give your color."
    </p>
    <Terms laps={studio.draft.laps()} sheets={@sheets} roof={studio.draft.roof}/>
  </article>
  <div class="brushes" role="group" aria-label="Color">
    for shade in Shade.all {
      <button
        aria-pressed={studio.holds_brush and shade == studio.brush}
        on.click={studio.choose_brush(shade)}
      >
        <span class={shade.name}></span>{shade.name}
      </button>
    }
  </div>
  if studio.draft.roof.takes_baffles() { <BaffleTools/> }
  <select aria-label="Roof" value={studio.base.id} on.change={studio.choose_roof(value)}>
    for request in catalog.requests {
      roof = request.commission.roof
      <option value={request.id}>"{request.title}'s roof, {roof.columns} by {roof.rows}"</option>
    }
  </select>
  <div class="controls">
    <button class="primary large" disabled={@sheets == 0} on.click={send()}>
      "Send it to the council"
    </button>
    <button id="copy-link" disabled={@sheets == 0} on.click={copy_link()}>
      <Icon name={icons.link}/>"Copy a link"
    </button>
    <button disabled={@sheets == 0} on.click={studio.clear()}>
      <Icon name={icons.eraser}/>"Clear"
    </button>
  </div>
  if @uncopied_link is some(address) {
    <UncopiedLink address={address} on.close={close_notice()}/>
  }
  <p class="remark" role="status">{studio.paint_refusal}</p>
}

// This isn't a toast, since it stays until it's closed, and would cover a phone's buttons.
// Its role also tells double_press.stet to ignore the second half of a double press on Dismiss.
view UncopiedLink(address: Str, on.close) {
  <div id="uncopied-link" role="alert" tabindex="-1" on.keydown.escape={on.close()}>
    <p>"This browser wouldn't copy it. The link is " <span>{address}</span></p>
    <button class="icon" aria-label="Dismiss" on.click={on.close()}><Icon name={icons.x}/></button>
  </div>
}

view BaffleTools() {
  live shades = Shade.all.filter(shade => studio.draft.allows(studio.cursor, shade))

  <div class="planner">
    <button aria-pressed={not studio.holds_brush} on.click={studio.put_brush_down()}>
      <Icon name={icons.pointer}/>"Choose a panel for a baffle"
    </button>
    <BaffleControls
      roof={studio.draft.roof}
      cursor={studio.cursor}
      refusal={studio.baffle_refusal}
      on.set={studio.set_baffle(value)}
      on.remove_all={studio.remove_baffles()}
    >
      <span>"Can be {@shades.map(shade => Text(shade.name)).join(" or ")}"</span>
    </BaffleControls>
  </div>
}
