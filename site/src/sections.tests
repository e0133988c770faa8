test "a cell's twins go clockwise from its own section, and the emblem's has just one" {
  expect twins_of(Cell { x: 310, y: 100 }, 4).map(it => (it.x, it.y))
    == [(310, 100), (499, 310), (289, 499), (100, 289)]
  expect twins_of(Cell { x: 300, y: 100 }, 6).map(it => (it.x, it.y))
    == [(300, 100), (473, 200), (472, 400), (299, 499), (126, 399), (127, 199)]
  expect twins_of(Cell { x: 310, y: 200 }, 6) == [Cell { x: 310, y: 200 }]
}
