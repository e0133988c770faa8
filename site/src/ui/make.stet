// What a baker takes to the workshop.
import ../measures { width_mm }
import ../mold { greatest_depth, least_depth }
import ./preview
import ./studio

pub view Make() {
  <div class="tray make">
    <DepthSlider/>
    <Figures/>
  </div>
}

view DepthSlider() {
  // A key that's held down sends a change for each repeat.
  var is_key_down = false

  fn let_go() {
    @is_key_down = false
    studio.keep_depth()
  }

  <div class="depth">
    <label for="hollow">"Depth"</label>
    <output id="hollow-shown">"{studio.depth} mm"</output>
    // A drag that ends where it began sends no change, so the pointer is heard too.
    <input
      id="hollow"
      type="range"
      aria-valuetext="{studio.depth} mm"
      min={least_depth}
      max={greatest_depth}
      value={studio.depth}
      on.input={studio.try_depth(value)}
      on.change={if not @is_key_down { let_go() }}
      on.keydown={@is_key_down = true}
      on.keyup={let_go()}
      on.pointerup={let_go()}
      on.blur={let_go()}
    />
    <small>"A deeper hollow makes a taller cake, with the same pattern."</small>
  </div>
}

view Figures() {
  found = preview.measured

  <dl>
    <Figure name="Width" amount={width_mm} unit="mm"/>
    <Figure name="Depth" amount={studio.depth} unit="mm"/>
    <Figure name="Room" amount={found?.room_ml} unit="ml"/>
    <Figure name="Cake" amount={found?.cake_grams} unit="g"/>
    <Figure name="Dough" amount={found?.dough_grams} unit="g"/>
    <Figure name="Filling" amount={found?.filling_grams} unit="g"/>
  </dl>
}

view Figure(name: Str, amount: Int?, unit: Str) {
  <div>
    <dt>{name}</dt>
    <dd>
      if amount is some(known) { "{known} {unit}" } else { "…" }
    </dd>
  </div>
}
