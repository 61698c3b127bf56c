// Sorts the faults by awning. Throughout, `keepers` has the two colors on each basket's rim.
import ./geometry/shape { contains, covers }
import ./geometry/side { Spot }
import ./rules/canopy { has_hinge_across }
import ./rules/harm { shows }
import ./rules/inspection { Fault, shows_at }
import ./rules/scene { Scene }
import ./stalls { Owners, concerned }

// A shared fault goes under the first of its awnings, since nothing may be listed twice.
pub fn faults_under(awning: Size, keepers: [Owners], faults: Set<Fault>) -> Set<Fault> {
  claim every fault: Fault {
    result.has(fault) == (faults.has(fault) and concerned(fault, keepers).first == awning)
  }

  Set.of(faults.keys().filter(fault => concerned(fault, keepers).first == awning))
}

// How many of the faults under an earlier awning's heading concern this awning too.
pub fn shared_count(awning: Size, earlier: Size, keepers: [Owners], faults: Set<Fault>) -> Int {
  faults.keys()
    .count(fault => concerned(fault, keepers) == Owners { first: earlier, second: awning })
}

fn concerns(fault: Fault, awning: Size, keepers: [Owners]) -> Bool {
  concerned(fault, keepers).has(awning)
}

// An empty heading isn't enough, since a shared fault may be under another.
pub fn is_ready(awning: Size, keepers: [Owners], faults: Set<Fault>) -> Bool {
  claim result == every fault in faults { not concerns(fault, awning, keepers) }

  not faults.keys().any(fault => concerns(fault, awning, keepers))
}

// Every fault is under the heading of an awning that the market has. By `faults_under`'s claim,
// it's under no other.
pub proof fn none_is_left_off(scene: Scene, keepers: [Owners], fault: Fault) {
  require keepers.size == scene.baskets.size
  require every pair in keepers { pair.first < scene.canopies.size }
  require inspection.faults(scene).has(fault)
  claim concerned(fault, keepers).first < scene.canopies.size
}

// What "Ready for the train." promises. It doesn't mention a fault, so it can't share a mistake in
// whom one concerns.
spec fn does_no_harm(scene: Scene, keepers: [Owners], awning: Size) -> Bool {
  own = scene.canopies[awning]
  has_hinge_across(own) and every spot: Spot {
    (if contains(scene.posts[awning], spot) { covers(own.fixed, spot) })
      and (every i, basket in scene.baskets {
        if (keepers[i].first == awning or keepers[i].second == awning) and contains(basket, spot) {
          any canopy in scene.canopies { covers(canopy.open, spot) }
        }
      })
      and (if contains(own.fixed, spot) or contains(own.folded_flap, spot) {
        not contains(scene.track, spot)
          and (every lamppost in scene.lampposts { not contains(lamppost, spot) })
          and every i, other in scene.canopies {
            i == awning or not contains(other.folded_flap, spot)
          }
      })
      and if contains(own.folded_flap, spot) {
        every i, other in scene.canopies { i == awning or not contains(other.fixed, spot) }
      }
  }
}

// An awning is called ready just when nothing is wrong with it.
pub proof fn ready_is_true(scene: Scene, keepers: [Owners], awning: Size) {
  require keepers.size == scene.baskets.size, awning < scene.canopies.size

  spec found = inspection.faults(scene)
  claim if is_ready(awning, keepers, found) returns answer {
    answer == does_no_harm(scene, keepers, awning)
  }

  if does_no_harm(scene, keepers, awning) {
    prove every fault: Fault {
      every spot: Spot {
        not (shows_at(scene, fault, spot) and concerns(fault, awning, keepers))
      }
    } by {
      what_shows_is_harm(scene, keepers, awning, fault, spot)
    }
  } else {
    harm_shows(scene, keepers, awning)
  }
}

proof fn what_shows_is_harm(
  scene: Scene,
  keepers: [Owners],
  awning: Size,
  fault: Fault,
  spot: Spot,
) {
  require keepers.size == scene.baskets.size, awning < scene.canopies.size
  require shows_at(scene, fault, spot), concerns(fault, awning, keepers)
  claim not does_no_harm(scene, keepers, awning)
}

proof fn harm_shows(scene: Scene, keepers: [Owners], awning: Size) {
  require keepers.size == scene.baskets.size, awning < scene.canopies.size
  claim does_no_harm(scene, keepers, awning)
    or shows(scene, :unhinged(awning))
    or shows(scene, :off_post(awning))
    or shows(scene, :on_track(awning))
    or (any i in 0..scene.lampposts.size { shows(scene, :on_lamppost(awning, i)) })
    or (any i in 0..scene.canopies.size { shows(scene, :clash(min(i, awning), max(i, awning))) })
    or any i, pair in keepers {
      (pair.first == awning or pair.second == awning) and shows(scene, :unshaded(i))
    }
}
