import icons { Icon }
import ../rules/verdict { Verdict }

pub view Stars(earned: Verdict) {
  crown = if earned == :masterly { " and the master's crown" } else { "" }

  <span class="stars" role="img" aria-label="{earned.stars} of 3 stars{crown}">
    for star in 1..=3 {
      <span class.earned={star <= earned.stars}><Icon name={icons.star}/></span>
    }
    if earned == :masterly { <span class="earned"><Icon name={icons.crown}/></span> }
  </span>
}
