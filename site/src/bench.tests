import ./patterns

test "a bench that has had other orders shows what a new one would" {
  set_time_limit(2m)
  first = Order { design: patterns.sample(), draft: none }
  draft = patterns.Pattern.rabbit.marks()[0]
  var kept = set_up(first), fewer = patterns.sample()
  fewer.set_repeats(5)
  for (order, limit) in [
    (Order { ..first, draft }, 7),
    (first, 7),
    (first, 11),
    (Order { ..first, design: fewer }, 11),
    (Order { ..first, design: repair_for(flaws.kinds, fewer, 11).design }, 11),
  ] {
    var fresh = set_up(order)
    marked = inspect(order.design, limit).marked
    kept.highlight(marked)
    fresh.highlight(marked)
    is_same = kept.preview(order) == fresh.preview(order)
    expect is_same
  }
}
