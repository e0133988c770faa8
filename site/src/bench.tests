import ./patterns

test "a bench that has had other orders shows what a new one would" {
  set_time_limit(2m)
  first = Order { design: patterns.sample(), limit: 7, draft: none }
  draft = patterns.Pattern.rabbit.marks()[0]
  var kept = set_up(first), fewer = patterns.sample()
  fewer.set_repeats(5)
  for order in [
    Order { ..first, draft },
    first,
    Order { ..first, limit: 11 },
    Order { ..first, design: fewer, limit: 11 },
    Order { ..first, design: repair_for(flaws.kinds, fewer, 11).design, limit: 11 },
  ] {
    var fresh = set_up(order)
    is_same = kept.preview(order) == fresh.preview(order)
    expect is_same
  }
}
