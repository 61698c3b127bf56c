import ../geometry/outline { Vector }

test "a track is 10 wide, whichever way it runs" (along: Heading) {
  ground = Track { through: Point(0, 0), heading: along }.ground()
  forward = outline.direction(along)
  across = Vector { x: -forward.y, y: forward.x }.times(each(1.0, -1.0))
  expect outline.is_over(ground, across.times(4.95))
    and not outline.is_over(ground, across.times(5.01))
}
