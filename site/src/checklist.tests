// The second basket is shared by the second and fourth awnings.
const rims: List<Owners> = [
  Owners.only(2),
  Owners { first: 1, second: 3 },
  Owners.only(0),
  Owners.only(2),
]

fn headings(faults: List<Fault>) -> List<List<Fault>> {
  List.filled_by(4, awning => faults_under(awning, rims, Set.of(faults)).keys())
}

fn readiness(faults: List<Fault>) -> List<Bool> {
  List.filled_by(4, awning => is_ready(awning, rims, Set.of(faults)))
}

test "with no faults, every awning is ready" {
  expect headings([]) == [[], [], [], []] and readiness([]) == [true, true, true, true]
}

test "a fault goes under its own awning and a basket by its rim, in the order that they came" {
  faults: List<Fault> = [
    :off_post(0), :on_track(0), :unhinged(2), :on_lamppost(2, 1), :unshaded(0), :unshaded(3),
  ]
  expect headings(faults) == [
    [:off_post(0), :on_track(0)],
    [],
    [:unhinged(2), :on_lamppost(2, 1), :unshaded(0), :unshaded(3)],
    [],
  ]
  expect readiness(faults) == [false, true, false, true]
}

test "a shared fault is listed once, and neither of its awnings is ready" {
  fault = each(Fault.clash(1, 3), Fault.unshaded(1))
  expect headings([fault]) == [[], [fault], [], []]
  expect readiness([fault]) == [true, false, true, false]
}

test "an awning's shared faults are counted by the heading that they're under" {
  faults = Set.of([Fault.clash(0, 2), :clash(1, 3), :clash(2, 3), :on_track(0), :unshaded(1)])
  expect List.filled_by(3, earlier => shared_count(3, earlier, rims, faults)) == [0, 2, 1]
}
