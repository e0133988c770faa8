// The mold, and a section through the groove that the tool would cut in it.
import ../grid { cells_per_mm, in_mm }
import ../paint/wood { block_width }
import ./easel { Easel }
import ./hand
import ./preview
import ./serving

pub view Carving() {
  <button class="plain mold" aria-label="Knock on the mold" on.click={serving.knock()}>
    <Easel id="mold" size={block_width} image={preview.mold} aria-label="The wooden mold"/>
    <span>"Knock"</span>
  </button>
  <CrossSection width={hand.tool.width}/>
}

view CrossSection(width: Int) {
  depth = F64(width) / 2.0

  <div class="section">
    <svg viewBox="-32 0 64 24" aria-hidden="true">
      <path d="M -32 0 H {-depth} L 0 {depth} L {depth} 0 H 32 V 24 H -32 Z"/>
    </svg>
    <p id="depth">
      "A mark {in_mm(width)} wide goes about {(depth / F64(cells_per_mm)).to_fixed(1)} mm deep."
    </p>
  </div>
}
