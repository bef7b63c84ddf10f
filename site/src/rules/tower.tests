test "taking off a bay leaves the other bays their platforms" {
  tower = Tower {
    left: 100,
    bays: [
      Bay { span: :long, rungs: [2] },
      Bay { span: :short, rungs: [3] },
      Bay { span: :long, rungs: [4] },
    ],
  }

  fewer = [0, 1, 2].map(bay => tower.without_bay(bay))
  expect fewer.map(each => each.bays.flat_map(bay => bay.rungs)) == [[3, 4], [2, 4], [2, 3]]
  expect fewer.map(each => each.legs()) == [[350, 500, 750], [100, 350, 600], [100, 350, 500]]
}
