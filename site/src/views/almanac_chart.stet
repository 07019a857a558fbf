// A timeline for each kind of panel, of the shade that a sheet laid in each year will come to.
import icons { Icon }
import ../rules/almanac
import ../rules/weather { Day, Shade, Water, days_a_year }
import ../words

// The chart has a row for each amount of water on this roof, and picks out the one that's
// `current`.
pub view AlmanacChart(waters: [Water], today: Day? = none, current: Water? = none) {
  <section class="almanac">
    <h3>"Roofer's almanac"<small>"When to lay a sheet, for each color in year 100"</small></h3>
    <ul>
      for water in 0..=3 {
        if not waters.has(water) { continue }
        <li class.current={current == water}>
          <span class="exposure">
            {words.exposure(water)}
            for drop in 0..water key drop { <Icon name={icons.droplet}/> }
          </span>
          <Timeline water={water} today={today}/>
        </li>
      }
    </ul>
  </section>
}

view Timeline(water: Water, today: Day?) {
  <div class="timeline">
    for shade in Shade.all.reversed() {
      span = almanac.span_for(shade, water)
      from = max(span.from, 0)
      if span.to >= from {
        <div class={shade.name} title={shade.name} style.width="{span.to - from + 1}%">
          <span>"{from}–{span.to}"</span>
        </div>
      }
    }
    if today is some(day) { <i style.left="{F64(day) / F64(days_a_year)}%"></i> }
  </div>
}
