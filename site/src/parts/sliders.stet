import ../rules/people { Reviewer }
import ../rules/search { Harshness, Taste, max_harshness, max_taste }
import ./words { temper }

// `reading` says in words what the slider is set to.
pub view Slider(label: Str, reading: Str, low: Int, high: Int, at: Int, on.slide: Int) {
  <div class="slider">
    <div class="words"><b>{label}</b>" "<span>{reading}</span></div>
    <input
      type="range"
      aria-label={label}
      aria-valuetext={reading}
      min={low}
      max={high}
      value={at}
      on.input={on.slide(value)}
    />
  </div>
}

// Harsh is on the left, so that scores move the same way as the thumb does.
pub view HarshnessSlider(reviewer: Reviewer, harshness: Harshness, on.slide: Harshness) {
  <div class="by-{reviewer.name}">
    <Slider
      label={reviewer.label}
      reading={temper(harshness)}
      low={-max_harshness}
      high={max_harshness}
      at={-harshness}
      on.slide={on.slide(-value)}
    />
  </div>
}

pub view TasteSlider(taste: Taste, on.slide: Taste) {
  <Slider
    label="Personal taste"
    reading={if taste == 0 { "none" } else { "up to ±{taste}" }}
    low={0}
    high={max_taste}
    at={taste}
    on.slide={on.slide(value)}
  />
}
