// The heavy work runs as Wasm, and the page reaches all of it through this file.
import shading { Rgb, Rgba, transparent }
import ./blank { Blank }
import ./border { Repeats }
import ./design { Design, replays_as_made }
import ./download { Download, Format }
import ./flaws { Kind }
import ./grid { Coordinate, Grid }
import ./mark { Mark }
import ./measures { Measures }
import ./mold { Depth, Mold }
import ./narrow { Limit, is_broad }
import ./paint/highlight
import ./paint/paper
import ./paint/pastry
import ./paint/pixels { Picture }
import ./paint/wood
import ./patches { Patch }
import ./plan { Plan }
import ./repair
import ./runs { Run }
import ./stl
import ./template

// What the page wants to see. The draft is a mark that's still being drawn, and isn't checked yet.
pub data Order { design: Design, draft: Mark? }

pub data Preview { paper: Picture, mold: Picture, measures: Measures }

// A bench keeps what it can from one order to the next, so that it can follow a moving hand.
pub unique type Bench { block: Picture, stock: Stock, piece: Workpiece, tints: Grid<Rgba> }
  claim is_fresh(@stock.blank)

// What only changes with the number of repeats.
data Stock { blank: Blank, sheet: Grid<Rgb> }

spec fn is_fresh(blank: Blank) -> Bool {
  if Blank(blank.repeats) returns fresh { identical(blank, fresh) }
}

fn Stock.new(repeats: Repeats) -> Stock {
  ready = Blank(repeats)
  Stock { sheet: paper.sheet(ready), blank: ready }
}

// A design that has been cut.
type Workpiece { design: Design, plan: Plan }
  claim if plan_of(@design) returns cut { identical(@plan, cut) }

fn Workpiece.new(design: Design, blank: Blank) -> Workpiece {
  proved require is_fresh(blank) and blank.repeats == design.repeats

  Workpiece { design, plan: design.cut_into(blank) }
}

export fn set_up(order: Order) -> Bench {
  stock = Stock(order.design.repeats)
  piece = Workpiece(order.design, stock.blank)
  Bench { block: wood.block(), stock, piece, tints: Grid.filled(transparent) }
}

export fn Bench.preview(edit self, order: Order) -> Preview {
  // The design that's painted is this order's, and never an earlier one's.
  claim @piece.design == order.design or identical(@piece.design, order.design)

  // A stroke would have to wait for the search.
  claim flaws.find never called

  if order.design.repeats != @stock.blank.repeats { @stock = Stock(order.design.repeats) }
  if order.design != @piece.design { @piece = Workpiece(order.design, @stock.blank) }

  var shown = copy @piece.plan
  if order.draft is some(draft) { draft.cut_into(edit shown, @stock.blank) }
  carved = mold.carve(shown, @stock.blank.basin, order.design.depth)
  Preview {
    paper: paper.paint(shown, @stock.blank, @stock.sheet, @tints),
    mold: wood.paint(carved, @tints, @block),
    measures: measures.of(carved),
  }
}

// From now on, the pictures show these flaws and no others.
export fn Bench.highlight(edit self, marked: [Patch]) { @tints = highlight.of(marked) }

// A design that's been cut into a blank of its own. A check, a repair, a cake and a file each start
// from a new one, so they're right even if the pictures haven't caught up.
data Trial { blank: Blank, plan: Plan, depth: Depth }

fn Trial.new(design: Design) -> Trial {
  ready = Blank(design.repeats)
  Trial { plan: design.cut_into(ready), blank: ready, depth: design.depth }
}

fn Trial.search(self, limit: Limit) -> List<Patch> { flaws.find(@plan, @blank, limit) }

fn Trial.carve(self) -> Mold { mold.carve(@plan, @blank.basin, @depth) }

// Returns a patch for each flaw.
export fn inspect(design: Design, limit: Limit) -> List<Patch> {
  claim if flaws_in(design, limit) returns found { result.map(flaws.kind_of) == found }

  Trial(design).search(limit)
}

// The design with its repair added. It's complete if no flaw of the chosen kinds is left.
pub data Repair { design: Design, is_complete: Bool }

export fn repair_for(kinds: [Kind], design: Design, limit: Limit) -> Repair {
  claim if planned_for(kinds, design, limit) returns planned {
    result.design.is_repair_of(design, planned)
  }

  // The next two are about the design that's saved, as it will be cut from now on.
  claim if plan_of(design) returns before and plan_of(result.design) returns after {
    every x: Coordinate, y: Coordinate {
      if is_broad(before, limit, x, y) { after.at(x, y) == before.at(x, y) }
    }
  }

  claim if flaws_in(result.design, limit) returns left {
    result.is_complete == not left.any(kind => kinds.has(kind))
  }

  var trial = Trial(design), repaired = copy design
  changes = repair.plan_for(kinds, trial.plan, trial.blank, limit)
  repaired.add_repair(changes)
  proof replays_as_made(design, repaired, changes, trial.blank)
  runs.apply(changes, edit trial.plan)
  prove if repaired.cut_into(trial.blank) returns after { identical(after, trial.plan) } by {
    if repaired.cut_into(trial.blank) returns after { grid.cells_make_the_grid(after, trial.plan) }
  }

  is_complete = not trial.search(limit).any(flaw => kinds.has(flaws.kind_of(flaw)))
  Repair { design: repaired, is_complete }
}

// The cake, both sides of the mold that it comes out of, and that mold's flaws.
pub data Baking { cake: Picture, face: Picture, back: Picture, flaws: List<Kind> }

export fn bake(design: Design, limit: Limit) -> Baking {
  claim if flaws_in(design, limit) returns found { result.flaws == found }
  claim if pastry.paint(mold_of(design).turn_out()) returns cake { identical(result.cake, cake) }

  trial = Trial(design)
  carved = trial.carve()
  block = wood.block()
  Baking {
    cake: pastry.paint(carved.turn_out()),
    back: block.turned_over(),
    face: wood.paint(carved, Grid.filled(transparent), block),
    flaws: trial.search(limit).map(flaws.kind_of),
  }
}

export fn file_for(format: Format, design: Design, limit: Limit) -> Download {
  claim if flaws_in(design, limit) returns found {
    result.weak_spots == found.size
      and if found.is_empty() {
        result.name == "mooncake-mold.stl" or result.name == "mooncake-template.svg"
      } else {
        result.name == "mooncake-mold-unrepaired.stl"
          or result.name == "mooncake-template-unrepaired.svg"
      }
  }

  // The model is of the very mold that the cake is baked in.
  claim if format == :model and stl.of(mold_of(design)) returns model { result.bytes == model }

  trial = Trial(design)
  carved = trial.carve()
  weak_spots = trial.search(limit).size
  bytes = match format {
    :model => stl.of(carved)
    :template => {
      caption = template.caption(measures.of(carved), weak_spots, limit)
      template.of(trial.plan, trial.blank.basin, caption).into_bytes()
    }
  }

  Download { name: download.name_for(format, weak_spots > 0), bytes, weak_spots }
}

// Flaws and repairs are worked out from the plan and the blank alone, and neither has a depth.
pub proof fn depth_changes_no_groove_or_flaw(
  design: Design,
  depth: Depth,
  kinds: [Kind],
  limit: Limit,
) {
  changed = Design { ..design, depth }
  claim if plan_of(design) returns before and plan_of(changed) returns after {
    identical(after, before)
  }

  claim if flaws_in(design, limit) returns before and flaws_in(changed, limit) returns after {
    after == before
  }

  claim if planned_for(kinds, design, limit) returns before
      and planned_for(kinds, changed, limit) returns after {
    after == before
  }
}

// These are for the claims. They're kept apart from Trial, so that one slip can't change both.
fn planned_for(kinds: [Kind], design: Design, limit: Limit) -> List<Run> {
  repair.plan_for(kinds, plan_of(design), Blank(design.repeats), limit)
}

fn plan_of(design: Design) -> Plan { design.cut_into(Blank(design.repeats)) }

fn mold_of(design: Design) -> Mold {
  mold.carve(plan_of(design), Blank(design.repeats).basin, design.depth)
}

fn flaws_in(design: Design, limit: Limit) -> List<Kind> {
  flaws.find(plan_of(design), Blank(design.repeats), limit).map(flaws.kind_of)
}
