import icons { Icon }
import ../keys
import ../rules/roof { Roof, Turn }
import ../words

// The buttons that change the baffle on the chosen panel. `children` says more about that panel.
pub view BaffleControls(
  roof: Roof,
  cursor: Int,
  refusal: Str,
  children: view(),
  on.set: Turn,
  on.remove_all,
) {
  <section
    class="baffles"
    aria-label="Baffles"
    on.keydown={if keys.baffle_for(event) is some(turn) { on.set(turn) }}
  >
    <p class="chosen" role="status"><span>{words.place(roof, cursor)}</span>children()</p>
    <div class="controls">
      <button aria-label="Left" on.click={on.set(:left)}>
        <Icon name={icons.arrow_left}/>"Left"<kbd>"L"</kbd>
      </button>
      <button aria-label="Right" on.click={on.set(:right)}>
        <Icon name={icons.arrow_right}/>"Right"<kbd>"R"</kbd>
      </button>
      <button aria-label="Remove" on.click={on.set(:straight)}>"Remove"<kbd>"Del"</kbd></button>
    </div>
    <div class="stock">
      <span role="status">"{roof.baffles_left().with_noun("baffle", "baffles")} left"</span>
      <button class="small" on.click={on.remove_all()}>"Remove all"</button>
    </div>
    <p class="refusal" role="status">{refusal}</p>
  </section>
}
