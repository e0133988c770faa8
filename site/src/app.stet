import icons { Icon }
import site
import widgets/toasts
import widgets/tooltips
import ./ui/carving { Carving }
import ./ui/check { Check }
import ./ui/commands
import ./ui/make { Make }
import ./ui/serving { Serving }
import ./ui/sheet { Sheet }
import ./ui/studio
import ./ui/tools { Tools }
import ./ui/zones { BorderPanel, EmblemPanel }

const config = site.Config { base: "./", wasm: ["site/src/bench"] }

view Page() {
  <main class="dark workshop" on.keydown={commands.press(event)}>
    <Header/>
    <section class="draw-area">
      <Step number={1} title="Draw">"an emblem, and one section of border"</Step>
      <Sheet/>
      <Tools/>
    </section>
    <EmblemPanel/>
    <BorderPanel/>
    <section class="carve-area">
      <Step number={2} title="Carve">"in mirror image, deeper where it’s wider"</Step>
      <Carving/>
    </section>
    <section class="finish-area">
      <Step number={3} title="Check">"for weak spots"</Step>
      <Check/>
      <Step number={4} title="Knock">"and out it comes"</Step>
      <button class="primary knock" on.click={serving.knock()}>
        <Icon name={icons.gavel}/>"Knock out a cake"
      </button>
    </section>
    <section class="make-area">
      <Step number={5} title="Make">"the mold in a workshop"</Step>
      <Make/>
    </section>
    if serving.is_open { <Serving/> }
    <toasts.ToastList/>
    <tooltips.Tooltips/>
  </main>
}

view Header() {
  <header>
    <h1>"Carve a Mooncake Mold"</h1>
    <button class="ghost" disabled={not studio.history.can_undo()} on.click={commands.run(:undo)}>
      <Icon name={icons.undo_2}/>"Undo"
    </button>
    <button class="ghost" disabled={not studio.history.can_redo()} on.click={commands.run(:redo)}>
      <Icon name={icons.redo_2}/>"Redo"
    </button>
    <button on.click={studio.start_over()}><Icon name={icons.file_plus}/>"Blank mold"</button>
  </header>
}

view Step(number: Int, title: Str, children: view()) {
  <h2><span class="seal">"{number}"</span>{title}<small>children()</small></h2>
}
