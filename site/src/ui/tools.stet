import icons { Icon }
import ../grid { in_mm }
import ../narrow { limit_step }
import ../tool { Nib, thinnest, widest }
import ./hand

pub view Tools() {
  <div class="tools">
    <div class="segmented" role="group" aria-label="Tool">
      for nib in Nib.all {
        <button aria-pressed={hand.tool.nib == nib} on.click={hand.pick_nib(nib)}>
          {nib.label}
        </button>
      }
    </div>
    <div class="width">
      // The steps match the limit's, so a line is either sound or plainly too fine.
      <input
        type="range"
        aria-label="Width"
        aria-valuetext={in_mm(hand.tool.width)}
        min={thinnest}
        max={widest}
        step={limit_step}
        value={hand.tool.width}
        on.input={hand.set_width(value)}
      />
      <output id="width">{in_mm(hand.tool.width)}</output>
    </div>
    <button
      aria-pressed={hand.tool.is_mirrored}
      data-tip="Draw both halves at once"
      on.click={hand.toggle_symmetry()}
    >
      <Icon name={icons.flip_horizontal_2}/>"Symmetry"
    </button>
  </div>
}
