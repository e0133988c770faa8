// The controls for the emblem and for the border.
import icons { Icon }
import ../border { fewest_repeats, most_repeats }
import ./studio

pub view BorderPanel() {
  <section class="panel border-area">
    <header>
      <h3>"Border"</h3>
      <div class="stepper">
        <button
          class="icon small"
          aria-label="Fewer repeats"
          disabled={studio.repeats == fewest_repeats}
          on.click={studio.set_repeats(studio.repeats - 1)}
        >
          <Icon name={icons.minus}/>
        </button>
        <output id="repeats">"{studio.repeats} repeats"</output>
        <button
          class="icon small"
          aria-label="More repeats"
          disabled={studio.repeats == most_repeats}
          on.click={studio.set_repeats(studio.repeats + 1)}
        >
          <Icon name={icons.plus}/>
        </button>
      </div>
    </header>
  </section>
}
