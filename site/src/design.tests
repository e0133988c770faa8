import ./flaws
import ./mark { Tool }
import ./repair
import ./shapes { scribble }
import ./vector { Vector }

// There's a hairline in each zone.
fn flawed() -> Design {
  var made = Design { repeats: 6 }
  for y in [0.0, -200.0] {
    made.add_mark(
      Mark.drawn(Tool { nib: :line, width: 3 }, [Vector { x: -20.0, y }, Vector { x: 20.0, y }], 6)
    )
  }

  made
}

fn repaired(take design: Design) -> Design {
  ready = Blank(design.repeats)
  design.add_repair(repair.plan_for(flaws.kinds, design.cut_into(ready), ready, 7))
  design
}

fn flaw_counts(design: Design) -> List<Int> {
  ready = Blank(design.repeats)
  found = flaws.find(design.cut_into(ready), ready, 7)
  Zone.all.map(zone => found.count(flaw => flaws.kind_of(flaw).zone == zone))
}

test "a new number of repeats brings back the border's flaws, and not the emblem's" {
  expect flaw_counts(flawed()) == [1, 6]
  var made = repaired(flawed())
  made.set_repeats(6)
  expect flaw_counts(made) == [0, 0]
  made.set_repeats(7)
  expect flaw_counts(made) == [0, 7]
}

test "a later mark cuts through an earlier repair" {
  var made = repaired(flawed())
  made.add_mark(Mark.drawn(Tool { nib: :line, width: 15 }, [Vector {}], 6))
  expect made.cut_into(Blank(6)).at(300, 300) == :groove
}

test "cutting each zone by itself gives what the baker did, in the order that it was done" {
  seed = each(0..4)
  drawn = scribble(seed)
  ready = Blank(drawn.repeats)
  var made = Design { repeats: drawn.repeats }, expected = copy ready.frame
  for index in 0..max(drawn.emblem.size, drawn.border.size) {
    for steps in [drawn.border, drawn.emblem] {
      some(:mark(next)) = steps.get(index) else continue
      made.add_mark(next)
      next.cut_into(edit expected, ready)
    }

    // No real repair crosses the ring, as this one does.
    changes = [Run { y: 200 + index * 9, first: 90, last: 400, material: Material.all[index % 2] }]
    made.add_repair(changes)
    for x in 90..=400 { expected.set(x, changes[0].y, changes[0].material) }
  }

  expect runs.between(expected, made.cut_into(ready)) == []
}

test "a design reads back as it was saved" {
  made = repaired(flawed())
  expect json.decode<Design>(json.encode(made)) == made
}

test "an older design is 26 mm deep, and one whose depth is out of range can't be read" {
  expect json.decode<Design>(`{"repeats":7,"emblem":[],"border":[]}`).depth == 26
  expect json.decode<Design>(`{"depth":16}`).depth == 16
  expect json.decode<Design>(`{"depth":36}`).depth == 36
  expect json.decode<Design>(each(`{"depth":15}`, `{"depth":37}`, `{"depth":26.5}`)) fails _
}
