import ./samples { place }

test "a bar that's thrown from side to side for ever keeps a short trail" {
  var trail = Trail.new(Bar { place: place(0.0, 0.0), facing: Offset { north: 1.0, east: 0.0 } })
  for at in 1..1000 {
    expect trail.follow(place(F64(at % 2), 0.0), 6.0, true) is not none
  }

  expect trail.behind.size == max_trail
}
