import site
import widgets/toasts
import ./ui/carving { Carving }
import ./ui/sheet { Sheet }

const config = site.Config { base: "./", wasm: ["site/src/bench"] }

view Page() {
  <main class="dark workshop">
    <header>
      <h1>"Carve a Mooncake Mold"</h1>
    </header>
    <section>
      <Step number={1} title="Draw">"an emblem, and one section of border"</Step>
      <Sheet/>
    </section>
    <section>
      <Step number={2} title="Carve">"in mirror image, deeper where it’s wider"</Step>
      <Carving/>
    </section>
    <toasts.ToastList/>
  </main>
}

view Step(number: Int, title: Str, children: view()) {
  <h2><span class="seal">"{number}"</span>{title}<small>children()</small></h2>
}
