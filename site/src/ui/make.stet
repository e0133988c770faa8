// What a baker takes to the workshop.
import icons { Icon }
import ../download { Format }
import ../grid { in_mm }
import ../measures { width_mm }
import ../mold { greatest_depth, least_depth }
import ./preview
import ./studio
import ./workshop

pub view Make() {
  <div class="tray make">
    <DepthSlider/>
    <Figures/>
    <Saving/>
  </div>
}

view DepthSlider() {
  // A key that's held down sends a change for each repeat.
  var is_key_down = false

  fn let_go() {
    @is_key_down = false
    studio.settle_depth()
  }

  <div class="depth">
    <label for="hollow">"Depth"</label>
    <output id="hollow-shown">"{studio.depth} mm"</output>
    // A drag that ends where it began sends no change, so the pointer is heard too.
    <input
      id="hollow"
      type="range"
      aria-valuetext="{studio.depth} mm"
      min={least_depth}
      max={greatest_depth}
      value={studio.depth}
      on.input={studio.try_depth(value)}
      on.change={if not @is_key_down { let_go() }}
      on.keydown={@is_key_down = true}
      on.keyup={let_go()}
      on.pointerup={let_go()}
      on.pointercancel={studio.drop_depth()}
      on.blur={let_go()}
    />
    <small>"A deeper hollow makes a taller cake, with the same pattern."</small>
  </div>
}

view Figures() {
  found = preview.measured

  <dl>
    <Figure name="Width" amount={width_mm} unit="mm"/>
    <Figure name="Depth" amount={studio.depth} unit="mm"/>
    <Figure name="Room" amount={found?.room_ml} unit="ml"/>
    <Figure name="Cake" amount={found?.cake_grams} unit="g"/>
    <Figure name="Dough" amount={found?.dough_grams} unit="g"/>
    <Figure name="Filling" amount={found?.filling_grams} unit="g"/>
  </dl>
}

view Figure(name: Str, amount: Int?, unit: Str) {
  <div>
    <dt>{name}</dt>
    <dd>
      if amount is some(known) { "{known} {unit}" } else { "…" }
    </dd>
  </div>
}

view Saving() {
  <div class="saving">
    for format in Format.all {
      <button on.click={workshop.save(format)}>
        if workshop.making == format {
          <span class="spinner"></span>
        } else {
          <Icon name={icons.download}/>
        }
        "Save the {format.name}"
      </button>
    }
    <div role="status">
      if workshop.making is some(format) { <p>"Making the {format.name}…"</p> }
      if workshop.last_saved is some(file) and file.weak_spots > 0 {
        <p class="warning">
          "The mold in {file.name} has {file.weak_spots.with_noun("weak spot")} at {in_mm(file.limit)}."
        </p>
      }
    </div>
    <small>"An STL to mill or print, and an SVG on paper to carve by."</small>
  </div>
}
