import random
import ./mark { Mark, Nib, Tool }
import ./shapes { boxes }
import ./vector { Vector }

fn repaired(take plan: Plan, kinds: [Kind], limit: Limit) -> Plan {
  runs.apply(plan_for(kinds, plan, Blank(12), limit), edit plan)
  plan
}

test "each repair mends its own kind of flaw, and leaves the other" {
  made = boxes([(250, 250, 20, 80), (273, 250, 20, 80), (330, 250, 3, 80)])
  cut = repaired(made, [Kind { material: :wood, zone: :emblem }], 5)
  expect cut.at(271, 290) == :groove and cut.at(331, 290) == :groove
  filled = repaired(made, [Kind { material: :groove, zone: :emblem }], 5)
  expect runs.between(filled, boxes([(250, 250, 20, 80), (273, 250, 20, 80)])).is_empty()
  expect plan_for(flaws.kinds.filter(it => it.zone == :border), made, Blank(12), 5).is_empty()
}

test "two hairlines side by side become one sound groove" {
  joined = repaired(boxes([(280, 250, 3, 80), (285, 250, 3, 80)]), flaws.kinds, 5)
  expect 8.all_below(step => joined.at(280 + step, 290) == :groove)
  expect joined.at(279, 290) == :wood and joined.at(288, 290) == :wood
}

fn scribble(seed: Int, blank: Blank) -> Plan {
  var rng = random.new(seed)
  var made = copy blank.frame
  for _ in 0..30 {
    tool = Tool { nib: Nib.all[rng.below(3)], width: 3 + rng.below(12) }
    var stroke = List<Vector>(), point = Vector.polar(rng.float() * 7.0, rng.float() * 250.0)
    for _ in 0..4 {
      stroke.push(point)
      point += Vector.polar(rng.float() * 7.0, 50.0)
    }

    Mark.drawn(tool, stroke, blank.repeats).cut_into(edit made, blank)
  }

  made
}

test "one repair leaves a scribble with no flaws" {
  set_time_limit(5m)
  seed = each(0..20)
  (ready, limit) = (Blank(4 + seed % 13), 3 + seed % 5 * 2)
  var made = scribble(seed, ready)
  expect not flaws.find(made, ready, limit).is_empty()
  runs.apply(plan_for(flaws.kinds, made, ready, limit), edit made)
  expect flaws.find(made, ready, limit) == []
}
