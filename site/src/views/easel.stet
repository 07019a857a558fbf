// The studio's tools.
import browser
import icons { Icon }
import widgets/toasts
import ../game
import ../rules/catalog
import ../rules/link
import ../rules/weather { Shade }
import ../studio

action copy_link() {
  skip if running

  address = "{window.origin}{window.location.pathname}?design={studio.code}"
  if await Clipboard.write(address) {
    toasts.show("Link copied. Whoever opens it gets your design to roof.", kind: :success)
  } else {
    toasts.show("This browser wouldn't copy it. The link is {address}", kind: :error, duration: 0s)
  }
}

fn send() {
  game.take_up(link.decode(studio.code) catch _ { panic("the studio's own design was refused") })
}

pub view Easel() {
  live sheets = studio.draft.sheets_needed()

  <article class="letter">
    <h2>"Your own design"</h2>
    <p>
      "Drag over the roof to paint it as it should look in year 100. A cross marks a panel that the roofer's route can't give your color."
    </p>
    <p class="terms">
      "{studio.draft.laps()} laps of the roof · {@sheets.with_noun("sheet", "sheets")}"
    </p>
  </article>
  <div class="brushes" role="group" aria-label="Color">
    for shade in Shade.all {
      <button aria-pressed={shade == studio.brush} on.click={studio.choose_brush(shade)}>
        <span class={shade.name}></span>{shade.name}
      </button>
    }
  </div>
  <select aria-label="Roof" value={studio.base.id} on.change={studio.choose_roof(value)}>
    for request in catalog.requests {
      roof = request.commission.roof
      <option value={request.id}>"{request.title}'s roof, {roof.columns} by {roof.rows}"</option>
    }
  </select>
  <div class="controls">
    <button class="primary large" disabled={@sheets == 0} on.click={send()}>
      "Send it to the council"
    </button>
    <button disabled={@sheets == 0} on.click={copy_link()}>
      <Icon name={icons.link}/>"Copy a link"
    </button>
    <button disabled={@sheets == 0} on.click={studio.clear()}>
      <Icon name={icons.eraser}/>"Clear"
    </button>
  </div>
  <p class="remark" role="status">{studio.remark}</p>
}
