import ./blank { Blank }
import ./flaws

test "each border is sound at the usual repeats and limit" {
  pattern = each(Pattern.clouds, Pattern.lotus, Pattern.waves, Pattern.fret)
  var made = Design {}
  made.replace(:border, pattern.marks())
  ready = Blank(12)
  expect flaws.find(made.cut_into(ready), ready, 7).size == 0
}

test "the rabbit and the blossom are sound at the usual limit" {
  var made = Design {}
  made.replace(:emblem, each(Pattern.rabbit, Pattern.blossom).marks())
  ready = Blank(12)
  expect flaws.find(made.cut_into(ready), ready, 7).size == 0
}
