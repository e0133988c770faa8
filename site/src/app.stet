import icons { Icon }
import site
import widgets/toasts
import widgets/tooltips
import ./ui/carving { Carving }
import ./ui/check { Check }
import ./ui/commands
import ./ui/make { Make }
import ./ui/serving { Serving }
import ./ui/sheet { Sheet }
import ./ui/studio
import ./ui/tools { Tools }
import ./ui/zones { BorderPanel, EmblemPanel }

const config = site.Config { base: "./", wasm: ["site/src/bench"] }

view Page() {
  <main class="dark workshop" on.keydown={commands.press(event)}>
    <Header/>
    <section class="draw-area">
      <Heading number={1} title="Draw">"an emblem, and one section of border"</Heading>
      <Sheet/>
      <Tools/>
    </section>
    <EmblemPanel/>
    <BorderPanel/>
    <section class="carve-area">
      <Heading number={2} title="Carve">"in mirror image, deeper where it’s wider"</Heading>
      <Carving/>
    </section>
    <section class="finish-area">
      <Heading number={3} title="Check">"for weak spots"</Heading>
      <Check/>
      <Heading number={4} title="Knock">"and out it comes"</Heading>
      <button class="primary knock" on.click={serving.knock()}>
        <Icon name={icons.gavel}/>"Knock out a cake"
      </button>
    </section>
    <section class="make-area">
      <Heading number={5} title="Make">"the mold in a workshop"</Heading>
      <Make/>
    </section>
    if serving.is_open { <Serving/> }
    <toasts.ToastList/>
    <tooltips.Tooltips/>
  </main>
}

view Header() {
  <header>
    <h1>"Carve a Mooncake Mold"</h1>
    <button class="ghost" disabled={not studio.history.can_undo()} on.click={commands.run(:undo)}>
      <Icon name={icons.undo_2}/>"Undo"
    </button>
    <button class="ghost" disabled={not studio.history.can_redo()} on.click={commands.run(:redo)}>
      <Icon name={icons.redo_2}/>"Redo"
    </button>
    <button on.click={studio.start_over()}><Icon name={icons.file_plus}/>"Blank mold"</button>
  </header>
}

view Heading(number: Int, title: Str, children: view()) {
  <h2><span class="seal">"{number}"</span>{title}<small>children()</small></h2>
}
