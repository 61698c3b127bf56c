import ./boxes { box }

test "a hem goes round an L, and leaves out the seam" {
  edges = hem(Shape([box(0, 0, 2, 4), box(2, 3, 5, 4)])).split('M').list()
  expect edges[1..].sorted()
    == ["0 0L2 0", "0 4L0 0", "2 0L2 3", "2 3L5 3", "2 4L0 4", "5 3L5 4", "5 4L2 4"]
}

expect path(Shape()) == ""
