// Lists the flaws, and offers their repairs.
import icons { Icon }
import ../blank { Zone }
import ../flaws { Kind }
import ../grid { in_mm }
import ../narrow { highest_limit, limit_step, lowest_limit }
import ../plan { Material }
import ./preview
import ./studio

data Wording { noun: Str, harm: Str, cure: Str }

table wording_for(material: Material) -> Wording {
  :wood   => Wording { noun: "sliver", harm: "would chip", cure: "Cut away" }
  :groove => Wording { noun: "fine groove", harm: "would clog", cure: "Fill in" }
}

pub view Check() {
  // The focus comes here when a repair's button goes.
  <div class="tray check" tabindex="-1">
    <div class="limit">
      <label for="limit">"Narrowest part allowed"</label>
      <output id="limit-shown">{in_mm(studio.limit)}</output>
      <input
        id="limit"
        type="range"
        aria-valuetext={in_mm(studio.limit)}
        min={lowest_limit}
        max={highest_limit}
        step={limit_step}
        value={studio.limit}
        on.input={studio.set_limit(value)}
      />
    </div>
    match preview.flaws_found {
      none => <p class="muted">"Looking the mold over…"</p>
      some([]) => <AllClear/>
      some(found) => <Findings found={found}/>
    }
  </div>
}

view AllClear() {
  <div class="all-clear" role="status">
    <Icon name={icons.circle_check}/>
    <strong>"The mold is sound"</strong>
    <small>"It has no slivers that would chip, and no grooves too fine for dough."</small>
  </div>
}

view Findings(found: [Kind]) {
  clogged = Zone.all.filter(zone => found.has(Kind { material: :groove, zone }))

  <ul>
    for kind in flaws.kinds key (kind.material, kind.zone) {
      if found.has(kind) {
        <Finding kind={kind} count={found.count(it => it == kind)}/>
      }
    }
  </ul>
  if clogged.has(:emblem) and studio.shown.has_lettering() {
    <p class="warning">
      "A repair may take pieces out of the letters. Use fewer letters, or lower the limit."
    </p>
  }
  <button on.click={studio.repair(flaws.kinds)}><Icon name={icons.wrench}/>"Repair all"</button>
  <small>"Repairs touch only parts narrower than {in_mm(studio.limit)}."</small>
  if clogged.any(zone => studio.shown.can_nudge(zone, :bolder)) {
    <small>
      "To keep a fine groove, press Bolder, draw over it with a wider line, or lower the limit."
    </small>
  } else if not clogged.is_empty() {
    <small>"To keep a fine groove, draw over it with a wider line, or lower the limit."</small>
  }
}

view Finding(kind: Kind, count: Int) {
  wording = wording_for(kind.material)

  <li class={kind.material.name}>
    <div>
      <strong>{count.with_noun(wording.noun)}</strong>
      <small>"in the {kind.zone.name} {wording.harm}"</small>
    </div>
    <button
      class="small"
      aria-label="{wording.cure} the {kind.zone.name}’s {wording.noun}s"
      on.click={studio.repair([kind])}
    >
      {wording.cure}
    </button>
  </li>
}
