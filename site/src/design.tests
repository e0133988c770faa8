import ./flaws
import ./repair
import ./shapes { scribble }
import ./tool { Nib, Tool, Width }
import ./vector { Vector }

// There's a hairline in each zone.
fn flawed() -> Design {
  var made = Design { repeats: 6 }
  for y in [0.0, -200.0] {
    made.add_mark(
      Mark.drawn(Tool { nib: :line, width: 3 }, [Vector { x: -20.0, y }, Vector { x: 20.0, y }], 6)
    )
  }

  made
}

fn repaired(take design: Design) -> Design {
  ready = Blank(design.repeats)
  design.add_repair(repair.plan_for(flaws.kinds, design.cut_into(ready), ready, 7))
  design
}

fn flaw_counts(design: Design) -> List<Int> {
  ready = Blank(design.repeats)
  found = flaws.find(design.cut_into(ready), ready, 7)
  Zone.all.map(zone => found.count(flaw => flaws.kind_of(flaw).zone == zone))
}

test "a new number of repeats brings back the border's flaws, and not the emblem's" {
  expect flaw_counts(flawed()) == [1, 6]
  var made = repaired(flawed())
  made.set_repeats(6)
  expect flaw_counts(made) == [0, 0]
  made.set_repeats(7)
  expect flaw_counts(made) == [0, 7]
}

test "a later mark cuts through an earlier repair" {
  var made = repaired(flawed())
  made.add_mark(Mark.drawn(Tool { nib: :line, width: 15 }, [Vector {}], 6))
  expect made.cut_into(Blank(6)).at(300, 300) == :groove
}

test "cutting each zone by itself gives what the baker did, in the order that it was done" {
  seed = each(0..4)
  drawn = scribble(seed)
  ready = Blank(drawn.repeats)
  var made = Design { repeats: drawn.repeats }, expected = copy ready.frame
  for index in 0..max(drawn.emblem.size, drawn.border.size) {
    for steps in [drawn.border, drawn.emblem] {
      some(:mark(next)) = steps.get(index) else continue
      made.add_mark(next)
      next.cut_into(edit expected, ready)
    }

    // No real repair crosses the ring, as this one does.
    changes = [Run { y: 200 + index * 9, first: 90, last: 400, material: Material.all[index % 2] }]
    made.add_repair(changes)
    for x in 90..=400 { expected.set(x, changes[0].y, changes[0].material) }
  }

  expect runs.between(expected, made.cut_into(ready)) == []
}

test "a design reads back as it was saved" {
  made = repaired(flawed())
  expect json.decode<Design>(json.encode(made)) == made
}

test "an older design is 26 mm deep, and one whose depth is out of range can't be read" {
  expect json.decode<Design>(`{"repeats":7,"emblem":[],"border":[]}`).depth == 26
  expect json.decode<Design>(`{"depth":16}`).depth == 16
  expect json.decode<Design>(`{"depth":36}`).depth == 36
  expect json.decode<Design>(each(`{"depth":15}`, `{"depth":37}`, `{"depth":26.5}`)) fails _
}

fn dot(nib: Nib, width: Width) -> Step {
  :mark(Mark { tool: Tool { nib, width }, zone: :emblem, path: [Vector { x: 60.0, y: 60.0 }] })
}

fn nudged(take design: Design, zone: Zone, nudge: Nudge) -> Design {
  design.nudge(zone, nudge)
  design
}

test "a nudge moves a line or a brush mark by two cells, stops at each end, and spares an eraser" {
  nib = each(Nib.line, Nib.brush)
  (width, bolder, finer) = each((3, 5, 3), (4, 6, 3), (11, 13, 9), (38, 39, 36), (39, 39, 37))
  made = Design { emblem: [dot(nib, width), dot(:eraser, width), dot(nib, 21)] }
  expect nudged(made, :emblem, :bolder).emblem
    == [dot(nib, bolder), dot(:eraser, width), dot(nib, 23)]
  expect nudged(made, :emblem, :finer).emblem
    == [dot(nib, finer), dot(:eraser, width), dot(nib, 19)]
}

const bar: List<Run> = [Run { y: 300, first: 240, last: 360, material: :groove }]
const gap: List<Run> = [Run { y: 300, first: 290, last: 310, material: :wood }]

test "a nudge that has no mark to change does nothing, and keeps the repairs" {
  (nudge, width) = each((Nudge.bolder, 39), (Nudge.finer, 3))
  made = Design { emblem: [:lettering(bar), dot(:line, width), dot(:eraser, 21), :repair(gap)] }
  for zone in Zone.all {
    expect not made.can_nudge(zone, nudge) and nudged(made, zone, nudge) == made
  }
}

test "a nudge keeps the repairs that came before the first mark that it changes" {
  earlier: List<Step> = [:lettering(bar), :repair(gap), dot(:line, 39), :repair(bar)]
  made = Design { emblem: earlier + [dot(:line, 11), Step.repair(gap), dot(:eraser, 11)] }
  expect nudged(made, :emblem, :bolder).emblem == earlier + [dot(:line, 13), dot(:eraser, 11)]
  expect nudged(made, :emblem, :finer).emblem
    == [:lettering(bar), :repair(gap), dot(:line, 37), dot(:line, 9), dot(:eraser, 11)]
}

test "a groove that was filled in comes back whole when it's made bolder" {
  once = nudged(repaired(flawed()), :emblem, :bolder)
  expect flaw_counts(once) == [1, 0]
  twice = nudged(once, :emblem, :bolder)
  expect flaw_counts(twice) == [0, 0] and twice.cut_into(Blank(6)).at(300, 300) == :groove
}

test "a nudge changes cells on its own zone's floor, and none of the ring, the rim or the other" {
  set_time_limit(2m)
  made = repaired(scribble(each(0..3)))
  ready = Blank(made.repeats)
  before = made.cut_into(ready)
  for zone in Zone.all {
    for nudge in Nudge.all {
      changes = runs.between(before, nudged(made, zone, nudge).cut_into(ready))
      expect not changes.is_empty()
      for run in changes {
        for x in run.first..=run.last { expect ready.zones.at(x, run.y) == zone }
      }
    }
  }
}
