// What "all clear" promises, in a stallholder's words. None of these definitions mentions a fault,
// so they don't share a mistake with the inspection's. Nothing here is ever run.
import ../geometry/shape { Shape, contains, covers }
import ../geometry/side { Spot }
import ./canopy { has_hinge_across }
import ./inspection { Fault, faults, shows_at }
import ./scene { Scene }

// No part of a basket is in the sun.
pub spec fn shades_every_basket(scene: Scene) -> Bool {
  every basket in scene.baskets {
    every spot: Spot {
      if contains(basket, spot) {
        any canopy in scene.canopies { covers(canopy.open, spot) }
      }
    }
  }
}

// Neither part of a folded awning meets the train, a lamppost or another awning's flap.
pub spec fn folds_clear(scene: Scene) -> Bool {
  every i, canopy in scene.canopies {
    every spot: Spot {
      if contains(canopy.fixed, spot) or contains(canopy.folded_flap, spot) {
        not contains(scene.track, spot)
          and (every lamppost in scene.lampposts { not contains(lamppost, spot) })
          and every j, other in scene.canopies { i == j or not contains(other.folded_flap, spot) }
      }
    }
  }
}

// Each awning has a hinge across it, and all of its post is under the part that stays put.
pub spec fn is_soundly_rigged(scene: Scene) -> Bool {
  every i, canopy in scene.canopies {
    has_hinge_across(canopy) and every spot: Spot {
      if contains(scene.posts[i], spot) { covers(canopy.fixed, spot) }
    }
  }
}

// The list is empty for every plan that does no harm, and for no other.
pub proof fn no_faults_means_no_harm(scene: Scene) {
  claim faults(scene).is_empty()
    == (shades_every_basket(scene) and folds_clear(scene) and is_soundly_rigged(scene))

  each_harm_has_its_faults(scene)
}

// Each promise is kept just when none of the faults that would break it is found.
pub proof fn each_harm_has_its_faults(scene: Scene) {
  spec found = faults(scene)
  claim shades_every_basket(scene) == every fault in found { fault is not :unshaded(_) }
  claim folds_clear(scene) == every fault in found {
    fault is not (:on_track(_) | :on_lamppost(_, _) | :clash(_, _))
  }

  claim is_soundly_rigged(scene)
    == every fault in found { fault is not (:off_post(_) | :unhinged(_)) }

  prove every fault in found { breaks_its_promise(scene, fault) } by {
    prove every spot: Spot {
      if shows_at(scene, fault, spot) { breaks_its_promise(scene, fault) }
    } by {
      what_shows_is_harm(scene, fault, spot)
    }
  }

  sun_shows(scene)
  collision_shows(scene)
  bad_rigging_shows(scene)
}

spec fn breaks_its_promise(scene: Scene, fault: Fault) -> Bool {
  match fault {
    :unshaded(_) => not shades_every_basket(scene)
    :on_track(_) | :on_lamppost(_, _) | :clash(_, _) => not folds_clear(scene)
    :off_post(_) | :unhinged(_) => not is_soundly_rigged(scene)
  }
}

proof fn what_shows_is_harm(scene: Scene, fault: Fault, spot: Spot) {
  require shows_at(scene, fault, spot)
  claim breaks_its_promise(scene, fault)
}

pub spec fn shows(scene: Scene, fault: Fault) -> Bool {
  any spot: Spot { shows_at(scene, fault, spot) }
}

proof fn sun_shows(scene: Scene) {
  claim shades_every_basket(scene) or any i in 0..scene.baskets.size { shows(scene, :unshaded(i)) }
}

proof fn collision_shows(scene: Scene) {
  claim folds_clear(scene) or any i in 0..scene.canopies.size {
    shows(scene, :on_track(i))
      or (any j in 0..scene.lampposts.size { shows(scene, :on_lamppost(i, j)) })
      or any j in 0..scene.canopies.size { shows(scene, :clash(min(i, j), max(i, j))) }
  }
}

proof fn bad_rigging_shows(scene: Scene) {
  claim is_soundly_rigged(scene)
    or any i in 0..scene.canopies.size { shows(scene, :off_post(i)) or shows(scene, :unhinged(i)) }
}
