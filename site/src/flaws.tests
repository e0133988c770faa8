import ./mark { Mark, Tool }
import ./shapes { boxes }

const sliver = Kind { material: :wood, zone: :emblem }
const fine_groove = Kind { material: :groove, zone: :emblem }

fn kinds_in(plan: Plan, limit: Limit) -> List<Kind> { find(plan, Blank(12), limit).map(kind_of) }

test "a blank mold has no flaws" {
  empty = Blank(each(4, 5, 7, 9, 11, 13, 15, 16))
  expect find(empty.frame, empty, narrow.highest_limit).is_empty()
}

test "a thin wall is a sliver, and a hairline is a fine groove, until the limit is lowered" {
  made = boxes([(250, 250, 20, 80), (275, 250, 20, 80), (330, 260, 6, 80)])
  expect kinds_in(made, 7) == [sliver, fine_groove]
  expect kinds_in(made, 5) == []
}

test "square corners aren't flaws" {
  expect kinds_in(boxes([(250, 290, 100, 20), (290, 250, 20, 100)]), each(5, 7, 11)) == []
}

test "a pinhole and a pin of wood are flaws, however small" {
  var made = boxes([(250, 250, 1, 1), (290, 290, 41, 41)])
  made.set(310, 310, :wood)
  expect kinds_in(made, 5) == [fine_groove, sliver]
}

test "a line in the border is a flaw at every angle if it's too fine, and otherwise at none" {
  limit = each(5, 7, 9, 11)
  thirteen = Blank(13)
  stroke = [Vector { x: -20.0, y: -180.0 }, Vector { x: 20.0, y: -210.0 }]
  for (width, expected) in [(limit - 2, 13), (limit, 0), (limit + 1, 0)] {
    var made = copy thirteen.frame
    Mark.drawn(Tool { nib: :line, width }, stroke, 13).cut_into(edit made, thirteen)
    expect find(made, thirteen, limit).size == expected
  }
}
