// The controls for the emblem and for the border.
import icons { Icon }
import ../blank { Zone }
import ../border { fewest_repeats, most_repeats }
import ../patterns { Pattern }
import ../tool { Nudge }
import ./studio
import ./typeset { LetteringForm }

pub view EmblemPanel() {
  <section class="tray emblem-area">
    <header>
      <h3>"Emblem"</h3>
      <LetteringForm/>
    </header>
    <Gallery zone={:emblem}/>
  </section>
}

pub view BorderPanel() {
  <section class="tray border-area">
    <header>
      <h3>"Border"</h3>
      <div class="stepper">
        <button
          class="icon small"
          aria-label="Fewer repeats"
          disabled={studio.repeats == fewest_repeats}
          on.click={studio.set_repeats(studio.repeats - 1)}
        >
          <Icon name={icons.minus}/>
        </button>
        <output id="repeats">"{studio.repeats} repeats"</output>
        <button
          class="icon small"
          aria-label="More repeats"
          disabled={studio.repeats == most_repeats}
          on.click={studio.set_repeats(studio.repeats + 1)}
        >
          <Icon name={icons.plus}/>
        </button>
      </div>
    </header>
    <Gallery zone={:border}/>
  </section>
}

view Gallery(zone: Zone) {
  <div class="gallery">
    for pattern in Pattern.all.filter(it => it.zone == zone) {
      <button
        class="plain"
        aria-label={pattern.label}
        data-tip={pattern.label}
        on.click={studio.replace_zone(zone, pattern.marks())}
      >
        <svg
          viewBox={if zone == :emblem { "-125 -125 250 250" } else { "-95 -270 190 160" }}
          aria-hidden="true"
        >
          <path d={thumbnail(pattern)}/>
        </svg>
      </button>
    }
    <button
      class="plain clear"
      aria-label="Clear the {zone.name}"
      on.click={studio.replace_zone(zone, [])}
    >
      "Clear"
    </button>
    <NudgeButtons zone={zone}/>
  </div>
}

view NudgeButtons(zone: Zone) {
  <div class="nudges">
    for nudge in Nudge.all {
      <button
        aria-label="Make the {zone.name} {nudge.name}"
        disabled={not studio.shown.can_nudge(zone, nudge)}
        on.click={studio.nudge(zone, nudge)}
      >
        {nudge.label}
      </button>
    }
  </div>
}

// Returns an SVG path with a circle for each dab.
fn thumbnail(pattern: Pattern) -> Text {
  var path = ""
  for trail in pattern.marks().flat_map(drawn => drawn.trails(12)) {
    for dab in trail.dabs {
      (x, y, r) = (dab.center.x.round(), dab.center.y.round(), dab.radius.round())
      path.add("M{x - r} {y}a{r} {r} 0 0 0 {2.0 * r} 0a{r} {r} 0 0 0 {-2.0 * r} 0")
    }
  }

  path
}
