import ./patterns

test "a bench that has had other orders shows what a new one would" {
  set_time_limit(2m)
  first = Order { design: patterns.sample(), draft: none }
  draft = patterns.Pattern.rabbit.marks()[0]
  var kept = set_up(first), fewer = patterns.sample()
  fewer.set_repeats(5)
  for (order, limit) in [
    (Order { ..first, draft }, 7),
    (first, 7),
    (first, 11),
    (Order { ..first, design: Design { ..first.design, depth: 36 } }, 11),
    (Order { ..first, design: fewer }, 11),
    (Order { ..first, design: repair_for(flaws.kinds, fewer, 11).design }, 11),
  ] {
    var fresh = set_up(order)
    marked = inspect(order.design, limit)
    kept.highlight(marked)
    fresh.highlight(marked)
    is_same = kept.preview(order) == fresh.preview(order)
    expect is_same
  }
}

test "a change of depth changes no flaw and no repair" {
  set_time_limit(2m)
  usual = patterns.sample()
  changed = Design { ..usual, depth: each(16, 36) }
  has_same_flaws = inspect(changed, 7) == inspect(usual, 7)
  has_same_repair = repair_for(flaws.kinds, changed, 7).design
    == Design { ..repair_for(flaws.kinds, usual, 7).design, depth: changed.depth }
  expect has_same_flaws and has_same_repair
}

// The first and the last row that have any of the cake in them.
fn rows_of(cake: Picture) -> (Int, Int) {
  is_used = List.filled_by(
    cake.width,
    y => List.filled_by(cake.width, x => cake.at(x, y).a).any(it => it > 0),
  )
  (is_used.find_where(it => it) else cake.width, is_used.find_last_where(it => it) else 0)
}

test "a deeper mold gives a taller cake, and the tallest is whole in its picture" {
  set_time_limit(2m)
  rows = List.filled_by(3, step => rows_of(bake(Design { depth: 16 + 10 * step }, 7).cake))

  // Ten millimeters stand 62 pixels tall, and the foot stays where it is.
  for step in 1..3 {
    expect 58 <= rows[step - 1].0 - rows[step].0 <= 62
    expect (rows[step].1 - rows[0].1).abs() <= 2
  }

  // The back of this border is all cut away, so it stands as high as any pattern can.
  cut_away =
    List.filled_by(120, row => Run { y: 34 + row, first: 250, last: 350, material: :groove })
  (top, foot) = rows_of(bake(Design { depth: 36, border: [:repair(cut_away)] }, 7).cake)
  expect 0 < top and foot < 1199
}
