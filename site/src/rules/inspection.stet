// Checks both arrangements of a market's awnings, and lists what's wrong.
import ../geometry/shape { Shape, contains, covers }
import ../geometry/side { Spot }
import ./canopy { Canopy, has_hinge_across }
import ./scene { Scene }

// Each number is a place in one of the scene's lists. In a clash, `first` is the lower.
pub type Fault =
  | off_post(awning: Size)
  | unhinged(awning: Size)
  | unshaded(basket: Size)
  | on_track(awning: Size)
  | on_lamppost(awning: Size, lamppost: Size)
  | clash(first: Size, second: Size)

// Whether the fault names things that this scene has.
pub spec fn is_about(scene: Scene, fault: Fault) -> Bool {
  match fault {
    :unshaded(basket) => basket < scene.baskets.size
    :off_post(awning) | :unhinged(awning) | :on_track(awning) => awning < scene.canopies.size
    :on_lamppost(awning, lamppost) =>
      awning < scene.canopies.size and lamppost < scene.lampposts.size
    :clash(first, second) => first < second < scene.canopies.size
  }
}

// The rules of the game, as what someone who stood on one spot would see to be wrong.
pub spec fn shows_at(scene: Scene, fault: Fault, spot: Spot) -> Bool {
  if not is_about(scene, fault) { return false }
  canopies = scene.canopies
  match fault {
    :off_post(i) => contains(scene.posts[i], spot) and not covers(canopies[i].fixed, spot)
    :unhinged(i) => contains(canopies[i].open, spot) and not has_hinge_across(canopies[i])
    :unshaded(i) => contains(scene.baskets[i], spot)
      and every canopy in canopies { not covers(canopy.open, spot) }
    :on_track(i) => folds_over(canopies[i], spot) and contains(scene.track, spot)
    :on_lamppost(i, j) => folds_over(canopies[i], spot) and contains(scene.lampposts[j], spot)
    :clash(i, j) => (folds_over(canopies[i], spot) and contains(canopies[j].folded_flap, spot))
      or (folds_over(canopies[j], spot) and contains(canopies[i].folded_flap, spot))
  }
}

pub spec fn folds_over(canopy: Canopy, spot: Spot) -> Bool {
  contains(canopy.fixed, spot) or contains(canopy.folded_flap, spot)
}

// Being a Set, the answer can't have a fault twice, however many panels are caught up in it.
pub fn faults(scene: Scene) -> Set<Fault> {
  // A fault is never missed, however thin the sliver on which it shows.
  claim every fault: Fault {
    every spot: Spot {
      if shows_at(scene, fault, spot) { result.has(fault) }
    }
  }

  // No fault is false: each shows on some spot.
  claim every fault in result {
    any spot: Spot { shows_at(scene, fault, spot) }
  }

  claim every fault in result { is_about(scene, fault) }

  var found = Set<Fault>()
  possible = possible_faults(scene)
  for done, fault in possible {
    invariant every earlier in possible[..done] {
      every spot: Spot {
        if shows_at(scene, earlier, spot) { found.has(earlier) }
      }
    }

    if not evidence(scene, fault).is_empty() { found.add(fault) }
  }

  found
}

// The ground on which the fault shows, which is empty if the scene doesn't have that fault.
pub fn evidence(scene: Scene, fault: Fault) -> Shape {
  claim every spot: Spot {
    if is_about(scene, fault) { contains(result, spot) == shows_at(scene, fault, spot) }
  }

  canopies = scene.canopies
  match fault {
    :off_post(i) => scene.posts[i].without(canopies[i].fixed)
    :unhinged(i) => if canopies[i].is_hinged() { Shape() } else { canopies[i].open }
    :unshaded(i) => scene.baskets[i].without(scene.shade)
    :on_track(i) => canopies[i].folded().intersection(scene.track)
    :on_lamppost(i, j) => canopies[i].folded().intersection(scene.lampposts[j])
    :clash(i, j) => flaps_in_the_way(canopies[i], canopies[j])
  }
}

// Fixed parts hang at different heights and may overlap, but a flap needs clear air to land in.
pub fn flaps_in_the_way(a: Canopy, b: Canopy) -> Shape {
  a.folded_flap.intersection(b.folded()).union(b.folded_flap.intersection(a.fixed))
}

// Everything that could go wrong in this scene, in the order that the page lists it.
fn possible_faults(scene: Scene) -> List<Fault> {
  claim every fault in result { is_about(scene, fault) }
  claim every fault: Fault {
    if is_about(scene, fault) { result.has(fault) }
  }

  var all = List<Fault>()
  for awning in 0..scene.canopies.size {
    invariant every fault: Fault {
      if is_about(scene, fault) and 0 <= tried_with(fault) < awning { all.has(fault) }
    }

    all += possible_faults_of(scene, awning)
  }

  baskets = List.filled_by(scene.baskets.size, basket => Fault.unshaded(basket))
  prove every fault: Fault {
    if fault is :unshaded(i) and i < baskets.size { baskets[i] == fault and baskets.has(fault) }
  }

  all + baskets
}

fn possible_faults_of(scene: Scene, awning: Size) -> List<Fault> {
  require awning < scene.canopies.size
  claim every fault in result { is_about(scene, fault) }
  claim every fault: Fault {
    if is_about(scene, fault) and tried_with(fault) == awning { result.has(fault) }
  }

  own: List<Fault> = [:off_post(awning), :unhinged(awning), :on_track(awning)]
  lampposts = List.filled_by(scene.lampposts.size, lamppost => Fault.on_lamppost(awning, lamppost))
  clashes = List.filled_by(awning, earlier => Fault.clash(earlier, awning))
  prove every fault: Fault {
    if is_about(scene, fault) and tried_with(fault) == awning {
      match fault {
        :on_lamppost(_, j) => lampposts[j] == fault and lampposts.has(fault)
        :clash(i, _) => clashes[i] == fault and clashes.has(fault)
        else => own.has(fault)
      }
    }
  }

  own + lampposts + clashes
}

// The awning whose `possible_faults_of` has this fault, or -1 for a basket's. For a clash that's
// the later of the two. It has nothing to do with the heading that the page lists a fault under.
spec fn tried_with(fault: Fault) -> Int {
  match fault {
    :unshaded(_) => -1
    :off_post(i) | :unhinged(i) | :on_track(i) | :on_lamppost(i, _) | :clash(_, i) => i
  }
}
