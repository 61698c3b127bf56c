import ../geometry/grid { Point }
import ./cloth { Cloth }
import ./market { Awning, Market, Track }
import ./rigging { Hinge, Rigging }

// The track takes up y = 19 to 29.
const bare = Market { track: Track { through: Point(36, 24) } }

// With its center at (x, y), this hangs from y - 7 to y + 7, and is 10 wide above and 18 below.
fn skirt(x: Int, y: Int, hinge_y: Int? = none, post: Point? = none) -> Awning {
  rigging = Rigging { center: Point(x, y), hinge: hinge_y.map(it => Hinge(Point(0, it - y), 0)) }
  Awning { cloth: Cloth.skirt, post: post else Point(x, y - 4), start: rigging, solution: rigging }
}

fn faults_of(
  take awnings: List<Awning>,
  baskets: [Point] = [],
  lampposts: [Point] = [],
) -> List<Fault> {
  plan = awnings.map(awning => awning.start)
  var listed = List<Fault>()
  for fault in faults(Scene(Market { ..bare, awnings, baskets, lampposts }, plan)) {
    listed.push(fault)
  }

  listed
}

test "a hinge right on the track's edge clears it, and one step further doesn't" {
  expect faults_of([skirt(20, 16, hinge_y: 19)]) == []
  expect faults_of([skirt(20, 16, hinge_y: 20)]) == [:on_track(0)]
}

test "a flap that flips onto the track is in the train's way" {
  expect faults_of([skirt(20, 11, hinge_y: 11, post: Point(20, 15))]) == []
  expect faults_of([skirt(20, 11, hinge_y: 12, post: Point(20, 15))]) == [:on_track(0)]
}

test "an awning needs a hinge that crosses it, even far from the track" {
  expect faults_of([skirt(20, 8)]) == [:unhinged(0)]
  expect faults_of([skirt(20, 8, hinge_y: 17)]) == [:unhinged(0)]
  expect faults_of([skirt(20, 16)]) == [:unhinged(0), :on_track(0)]
}

test "a hinge that leaves all the cloth in the flap doesn't cross the awning" {
  // The cloth starts at y = 3, and the post is beyond the hinge.
  expect faults_of([skirt(20, 10, hinge_y: 4, post: Point(20, 1))]) == [:off_post(0)]
  expect faults_of([skirt(20, 10, hinge_y: each(2, 3), post: Point(20, 1))])
    == [:off_post(0), :unhinged(0)]
}

test "the whole post has to be under the fixed part" {
  expect faults_of([skirt(20, 16, hinge_y: 18, post: Point(20, 17))]) == []
  expect faults_of([skirt(20, 16, hinge_y: 18, post: Point(20, 9))]) == [:off_post(0)]
  expect faults_of([skirt(20, 8, hinge_y: 8, post: Point(20, 8))]) == [:off_post(0)]
}

test "a basket has to be wholly in shade" {
  baskets = [Point(20, 21), Point(28, 21), Point(20, 22)]
  expect faults_of([skirt(20, 16, hinge_y: 19)], baskets: baskets) == [:unshaded(1), :unshaded(2)]
}

test "a lamppost stops the folded flap and the fixed part, but not the open flap" {
  awning = skirt(20, 16, hinge_y: 14)
  lampposts = [Point(20, 17), Point(20, 6), Point(20, 3), Point(20, 11)]
  expect faults_of([awning], lampposts: lampposts) == [:on_lamppost(0, 1), :on_lamppost(0, 3)]
}

test "a flap may land on neither another flap nor another fixed part" {
  // Each folded flap is 18 wide at its hem.
  expect faults_of([skirt(20, 16, hinge_y: 14), skirt(38, 16, hinge_y: 14)]) == []
  expect faults_of([skirt(20, 16, hinge_y: 14), skirt(37, 16, hinge_y: 14)]) == [:clash(0, 1)]

  // The second flap lands from y = 5 to 14, and meets only the first awning's fixed part.
  low = skirt(20, 16, hinge_y: 14)
  high = skirt(33, 7, hinge_y: 2, post: Point(33, 10))
  expect faults_of([low, high]) == [:clash(0, 1)] and faults_of([high, low]) == [:clash(0, 1)]
}

test "fixed parts may overlap, and two awnings can shade a basket that neither could alone" {
  west = skirt(20, 36, hinge_y: 31, post: Point(20, 35))
  east = skirt(34, 36, hinge_y: 31, post: Point(34, 35))
  baskets = [Point(27, 39)]
  expect faults_of([west, east], baskets: baskets) == []
  expect faults_of([west], baskets: baskets) == [:unshaded(0)]
  expect faults_of([east], baskets: baskets) == [:unshaded(0)]
}

test "awnings that collide in many places are listed once" {
  expect faults_of([skirt(20, 16, hinge_y: 21), skirt(21, 16, hinge_y: 21)])
    == [:on_track(0), :on_track(1), :clash(0, 1)]
}
