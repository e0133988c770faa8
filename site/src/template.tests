import ./blank { Blank }
import ./carver { attribute, cells_of, words_of }
import ./design { Design }
import ./mark { Mark }
import ./shapes { scribble }
import ./tool { Tool }
import ./vector { Vector }

fn template_for(design: Design, weak_spots: Int = 0) -> Text {
  ready = Blank(design.repeats)
  cut = design.cut_into(ready)
  of(
    cut,
    ready.basin,
    caption(measures.of(mold.carve(cut, ready.basin, design.depth)), weak_spots, 7),
  )
}

test "a line on the drawing's right is black on the template's left, and so is the ring" {
  var design = Design {}
  stroke = [Vector { x: 20.0, y: -50.0 }, Vector { x: 80.0, y: -50.0 }]
  design.add_mark(Mark.drawn(Tool { nib: :line, width: 19 }, stroke, 12))
  svg = template_for(design)
  black = cells_of(svg, "grooves")
  expect black.at(250, 250) and not black.at(350, 250) and not black.at(250, 350)

  // The ring is from 133 to 147 cells out.
  expect [132, 133, 146, 147].map(out => black.at(300 + out, 300)) == [false, true, true, false]
  expect words_of(svg) == [
    "50 mm",
    "The pattern is already mirrored. Carve it just as you see it.",
    "The mold is 118 mm wide, and its hollow is 26 mm deep.",
    "A cake weighs about 314 g: 94 g of dough and 220 g of filling.",
    "Print at 100%, and check the bar with a ruler.",
  ]
}

test "a cell is 0.2 mm on a sheet that fits A4 and Letter, and the bar is 50 mm" {
  svg = template_for(Design {})
  expect ["width", "height", "viewBox"].map(name => attribute(svg, "<svg", name))
    == ["150mm", "180mm", "-75 -25 750 900"]
  expect attribute(svg, `id="bar"`, "width") == "250"
}

test "it's black just where the mold has a groove, and gray only at the hollow's edge" {
  design = scribble(each(1, 5, 8))
  ready = Blank(design.repeats)
  carved = mold.carve(design.cut_into(ready), ready.basin, 26).depths
  plain = mold.carve(Grid.filled(Material.wood), ready.basin, 26).depths
  svg = template_for(design)
  (black, gray) = (cells_of(svg, "grooves"), cells_of(svg, "outline"))
  for y in 1..cells_across - 1 {
    for x in 1..cells_across - 1 {
      expect black.at(x, y) == (carved.at(x, y) > plain.at(x, y))
      lowest = min(
        min(plain.at(x - 1, y), plain.at(x + 1, y)),
        min(plain.at(x, y - 1), plain.at(x, y + 1)),
      )
      expect gray.at(x, y) == (plain.at(x, y) > 0 and lowest == 0)
    }
  }
}

test "a flawed mold's caption gives its weak spots and the limit" {
  (count, words) = each((1, "1 weak spot"), (13, "13 weak spots"))
  expect words_of(template_for(Design {}, weak_spots: count)).last()
    == "Unrepaired: it has {words} at a limit of 1.4 mm."
}
