import ./anatomy { cell_count }

test "every joint is a place, with a name of its own, but for the two inside the shoulders" {
  for neck in 1..cell_count {
    expect Place.all.count(place => place.neck == neck) == (if neck is 14 | 18 { 0 } else { 1 })
  }

  expect Set.of(Place.all.map(place => place.label)).size == Place.all.size
}

test "a place has one clip at most, which comes off without disturbing the others" {
  var rig = Rig {}
  for place in [Place.waist, :chin, :waist] { rig.set_clip(place, true) }
  expect rig.clips == [:waist, :chin]
  rig.set_clip(:waist, false)
  expect rig.clips == [:chin]
}
