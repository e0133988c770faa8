// The heavy work runs as Wasm, and the page reaches all of it through this file.
import shading { Rgb }
import ./blank { Blank }
import ./border { Repeats }
import ./design { Design }
import ./grid { Grid }
import ./mark { Mark }
import ./mold
import ./paint/paper
import ./paint/pixels { Picture }
import ./paint/wood
import ./plan { Plan }

// What the page wants to see. The draft is a mark that's still being drawn.
pub data Order { design: Design, draft: Mark? = none }

pub data Preview { paper: Picture, mold: Picture }

// A bench keeps what it can from one order to the next, so that it can follow a moving hand.
pub unique type Bench { block: Picture, stock: Stock, design: Design, plan: Plan }

// What only changes with the number of repeats.
data Stock { blank: Blank, sheet: Grid<Rgb> }

fn Stock.new(repeats: Repeats) -> Stock {
  ready = Blank(repeats)
  Stock { sheet: paper.sheet(ready), blank: ready }
}

export fn set_up(order: Order) -> Bench {
  stock = Stock(order.design.repeats)
  Bench {
    block: wood.block(),
    design: order.design,
    plan: order.design.cut_into(stock.blank),
    stock,
  }
}

export fn Bench.preview(edit self, order: Order) -> Preview {
  @catch_up(order)
  var shown = copy @plan
  if order.draft is some(draft) { draft.cut_into(edit shown, @stock.blank) }
  Preview {
    paper: paper.paint(shown, @stock.blank, @stock.sheet),
    mold: wood.paint(mold.carve(shown, @stock.blank.basin), @block),
  }
}

fn Bench.catch_up(edit self, order: Order) {
  if order.design == @design { return }
  if order.design.repeats != @design.repeats { @stock = Stock(order.design.repeats) }
  @design = order.design
  @plan = @design.cut_into(@stock.blank)
}
