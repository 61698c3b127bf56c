// One awning as it's rigged, both open and folded.
import ../geometry/shape { Shape, contains, covers, has_ground }
import ../geometry/side { Side, Spot, depth, mirror }

// `hinge` is the side of the hinge line that stays put. Only this file can make a Canopy, so these
// claims hold for every awning that's judged or drawn.
pub type Canopy {
  pub readonly open: Shape,
  pub readonly hinge: Side?,
  pub readonly fixed: Shape,
  pub readonly flap: Shape,
  pub readonly folded_flap: Shape,
}
  claim has_ground(@open)
  // The hinge divides the cloth into the fixed part and the flap.
  claim if @hinge is some(side) {
    every spot: Spot {
      contains(@fixed, spot) == (contains(@open, spot) and depth(side, spot) > 0)
        and contains(@flap, spot) == (contains(@open, spot) and depth(side, spot) < 0)
    }
  }
  // The fixed part keeps the cloth's seams and hems that are on its side, and gains no others.
  claim if @hinge is some(side) {
    every spot: Spot {
      (if covers(@open, spot) and depth(side, spot) > 0 { covers(@fixed, spot) })
        and (if covers(@fixed, spot) { covers(@open, spot) and depth(side, spot) >= 0 })
    }
  }
  // The folded flap is the exact mirror image of the open one.
  claim if @hinge is some(side) {
    every spot: Spot {
      contains(@folded_flap, spot) == contains(@flap, mirror(spot, side))
    }
  }
  // With no hinge, nothing folds.
  claim if @hinge is none {
    @fixed == @open and @flap.is_empty() and @folded_flap.is_empty()
  }

pub fn Canopy.new(take open: Shape, hinge: Side?) -> Canopy {
  proved require has_ground(open)
  claim result.open == open and result.hinge == hinge

  side = hinge else return Canopy { fixed: open, open, hinge, flap: Shape(), folded_flap: Shape() }
  flap = open.within(side.opposite())
  Canopy { fixed: open.within(side), open, hinge, folded_flap: flap.mirrored(side), flap }
}

// All the ground that the awning is over while the train passes.
pub fn Canopy.folded(self) -> Shape { @fixed.union(@folded_flap) }

// Whether there's a hinge with cloth on both sides of it.
pub spec fn has_hinge_across(canopy: Canopy) -> Bool {
  side = canopy.hinge else return false
  (any spot: Spot { contains(canopy.open, spot) and depth(side, spot) > 0 })
    and (any spot: Spot { contains(canopy.open, spot) and depth(side, spot) < 0 })
}

pub fn Canopy.is_hinged(self) -> Bool {
  claim result == has_hinge_across(self)

  not @fixed.is_empty() and not @flap.is_empty()
}
