import ../rules/weather { Shade }

// A small picture of a roof. Whatever it's drawn in has to describe it.
pub view Miniature(shades: [Shade], columns: Int) {
  <svg class="miniature" viewBox="0 0 {columns} {shades.size / columns}" aria-hidden="true">
    for panel, shade in shades key panel {
      <rect class={shade.name} x={panel % columns} y={panel / columns} width="1" height="1"/>
    }
  </svg>
}
