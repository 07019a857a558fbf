// The page's title, and the town's requests with the best verdict on each.
import icons { Icon }
import ../game
import ../leaving
import ../letter
import ../rules/catalog
import ../saved
import ./miniature { Miniature }
import ./stars { Stars }

pub view Header() {
  <header>
    <h1>"A Century of Copper"</h1>
    <nav aria-label="Designs">
      for request in catalog.requests {
        <div id="design-{request.id}">
          <button
            aria-label={request.title}
            title={request.title}
            aria-pressed={request.id == letter.planning.request.id and game.phase != :designing}
            on.click={if await leaving.may_leave() { game.take_up(request) }}
          >
            <Miniature
              shades={request.commission.design}
              columns={request.commission.roof.columns}
            />
          </button>
          <Stars earned={saved.best_verdicts.get(request.id) else :muddled}/>
        </div>
      }
    </nav>
    <button
      aria-label="Draw your own"
      aria-pressed={game.phase == :designing}
      on.click={if await leaving.may_leave() { game.open_studio() }}
    >
      <Icon name={icons.paintbrush}/><span class="wide-only">"Draw your own"</span>
    </button>
    <button
      class="icon"
      aria-label="Sound"
      aria-pressed={saved.plays_sound}
      on.click={saved.toggle_sound()}
    >
      <Icon name={if saved.plays_sound { icons.volume_2 } else { icons.volume_x }}/>
    </button>
  </header>
}
