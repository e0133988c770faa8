// What a baker takes to the workshop.
import ../mold { greatest_depth, least_depth }
import ./studio

pub view Make() {
  <div class="tray make">
    <DepthSlider/>
  </div>
}

view DepthSlider() {
  // A key that's held down sends a change for each repeat.
  var is_key_down = false

  fn let_go() {
    @is_key_down = false
    studio.keep_depth()
  }

  <div class="depth">
    <label for="hollow">"Depth"</label>
    <output id="hollow-shown">"{studio.depth} mm"</output>
    // A drag that ends where it began sends no change, so the pointer is heard too.
    <input
      id="hollow"
      type="range"
      aria-valuetext="{studio.depth} mm"
      min={least_depth}
      max={greatest_depth}
      value={studio.depth}
      on.input={studio.try_depth(value)}
      on.change={if not @is_key_down { let_go() }}
      on.keydown={@is_key_down = true}
      on.keyup={let_go()}
      on.pointerup={let_go()}
      on.blur={let_go()}
    />
    <small>"A deeper hollow makes a taller cake, with the same pattern."</small>
  </div>
}
