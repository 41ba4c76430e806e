test "a tin pan flows to the end, and the others taper off" {
  flows = Saucer.all.map(saucer => Rig { saucer, wicks: 2 }.flow(40 * drops_per_ml))
  expect flows == [380, 252, 168]
}

test "shut glass is the best shelter from wind, but at a sunny noon it's worse than ajar" {
  windy_night = Air { light: 0, heat: 0, draft: 90 }
  sunny_noon = Air { light: 100, heat: 100, draft: 45 }
  expect Cover.all.map(cover => cover.dryness(windy_night)) == [270, 189, 135, 54]
  expect Cover.all.map(cover => cover.dryness(sunny_noon)) == [265, 184, 137, 207]
}
