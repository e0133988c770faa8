import ../paint/wood { block_width }
import ./easel { Easel }
import ./preview
import ./studio

pub view Carving() {
  <div class="mold">
    <Easel id="mold" size={block_width} image={preview.mold} aria-label="The wooden mold"/>
  </div>
}
