// Helly's theorem for sides: if no two are back to back and no three are pinched, then some spot
// is inside them all. The proof finds that spot, one side at a time. Nothing here is ever run.
import ./side { Side, Spot, alignment, are_back_to_back, are_pinched, depth, gap, room, turn }

pub spec fn is_inside_all(sides: [Side], spot: Spot) -> Bool {
  every side in sides { depth(side, spot) > 0 }
}

// Whether `side` leaves some room with each one and each two of the others.
pub spec fn fits_with(side: Side, others: [Side]) -> Bool {
  every q in others {
    not are_back_to_back(side, q) and every r in others { not are_pinched(side, q, r) }
  }
}

// A spot that's inside each of the sides from `first` on.
pub spec fn spot_inside(sides: [Side], first: Int) -> Spot {
  require 0 <= first <= sides.size
  require every i in first..sides.size { fits_with(sides[i], sides[i + 1..]) }
  claim is_inside_all(sides[first..], result)
  decreases sides.size - first

  if first == sides.size { return Spot { x: 0, y: 0, w: 1 } }
  (side, others) = (sides[first], sides[first + 1..])
  spot = spot_inside(sides, first + 1)
  if depth(side, spot) > 0 { return spot }

  // The new side cuts that spot off, so find another on its edge, and step just inside.
  on_edge = spot_on_edge(side, others, 0, spot)
  inward = Pull { x: side.a, y: side.b, w: 0 }
  prove slope(side, inward) > 0
  nudged(sides[first..], on_edge, inward)
}

// A spot on the edge of `side` that's inside each of the others from `first` on.
spec fn spot_on_edge(side: Side, others: [Side], first: Int, cut_off: Spot) -> Spot {
  require 0 <= first <= others.size
  require fits_with(side, others), is_inside_all(others, cut_off), depth(side, cut_off) <= 0
  claim depth(side, result) == 0 and is_inside_all(others[first..], result)
  decreases others.size - first

  if first == others.size {
    return Spot { x: -side.a * side.c, y: -side.b * side.c, w: alignment(side, side) }
  }

  next = others[first]
  spot = spot_on_edge(side, others, first + 1, cut_off)
  if depth(next, spot) > 0 { return spot }

  // Slide along the edge to where it crosses the next one's, and then a little further.
  if turn(side, next) == 0 { proof parallel_side_holds_edge(side, next, cut_off, spot) }
  crossing = corner(side, next)
  prove every other in others[first + 1..] { depth(other, crossing) > 0 } by {
    corner_is_inside(side, next, other, cut_off, spot)
  }

  sign = if turn(side, next) > 0 { 1 } else { -1 }
  onward = Pull { x: -sign * side.b, y: sign * side.a, w: 0 }
  prove slope(side, onward) == 0 and slope(next, onward) > 0
  nudged(others[first..], crossing, onward)
}

// Where two edges cross.
spec fn corner(p: Side, q: Side) -> Spot {
  require turn(p, q) != 0
  claim depth(p, result) == 0 and depth(q, result) == 0

  (x, y) = (p.b * q.c - p.c * q.b, p.c * q.a - p.a * q.c)
  if turn(p, q) > 0 { Spot { x, y, w: turn(p, q) } } else { Spot { x: -x, y: -y, w: -turn(p, q) } }
}

// A side that's parallel to `p`, and has a spot that `p` cuts off, has all of the edge of `p`.
proof fn parallel_side_holds_edge(p: Side, q: Side, cut_off: Spot, on_edge: Spot) {
  require turn(p, q) == 0, not are_back_to_back(p, q)
  require depth(p, cut_off) <= 0, depth(q, cut_off) > 0, depth(p, on_edge) == 0
  claim depth(q, on_edge) > 0

  parallel_depths(p, q, cut_off)
  parallel_depths(p, q, on_edge)
  prove alignment(p, p) > 0
  prove gap(p, q) > 0
}

proof fn parallel_depths(p: Side, q: Side, spot: Spot) {
  require turn(p, q) == 0
  claim alignment(p, p) * depth(q, spot) - alignment(p, q) * depth(p, spot) == gap(p, q) * spot.w
}

// If `q` cuts off a spot on the edge of `p` that `r` has, then `r` has the corner of `p` and `q`
// too.
proof fn corner_is_inside(p: Side, q: Side, r: Side, cut_off: Spot, on_edge: Spot) {
  require turn(p, q) != 0, not are_pinched(p, q, r), not are_pinched(p, r, q)
  require depth(p, cut_off) <= 0, depth(q, cut_off) > 0, depth(r, cut_off) > 0
  require depth(p, on_edge) == 0, depth(q, on_edge) <= 0, depth(r, on_edge) > 0
  claim depth(r, corner(p, q)) > 0

  if turn(p, q) > 0 {
    // So it's enough to show that there's room. If every turn is positive, they aren't pinched.
    prove depth(r, corner(p, q)) == room(p, q, r)
    if turn(r, p) <= 0 {
      room_shows_at(p, q, r, on_edge)
    } else if turn(q, r) <= 0 {
      room_shows_at(p, q, r, cut_off)
    }
  } else {
    if turn(p, r) <= 0 {
      room_shows_at(p, r, q, on_edge)
    } else if turn(r, q) <= 0 {
      room_shows_at(p, r, q, cut_off)
    }
  }
}

// Weighted by their turns, the depths of three sides add up to their room, wherever the spot is.
proof fn room_shows_at(p: Side, q: Side, r: Side, spot: Spot) {
  spec terms =
    (turn(q, r) * depth(p, spot), turn(r, p) * depth(q, spot), turn(p, q) * depth(r, spot))

  require terms.0 >= 0, terms.1 >= 0, terms.2 >= 0, terms.1 > 0 or terms.2 > 0

  claim room(p, q, r) > 0

  prove terms.0 + terms.1 + terms.2 == room(p, q, r) * spot.w
}

// A spot a very little way from `spot`, on the way to `goal`.
pub spec fn toward(sides: [Side], spot: Spot, goal: Spot) -> Spot {
  claim every side in sides {
    if depth(side, spot) > 0 or (depth(side, spot) == 0 and depth(side, goal) > 0) {
      depth(side, result) > 0
    }
  }

  nudged(sides, spot, Pull { x: goal.x, y: goal.y, w: goal.w })
}

// What a spot can be nudged toward: another spot, or a direction if `w` is zero.
spec data Pull { x: Int, y: Int, w: Int } where w >= 0

spec fn slope(side: Side, pull: Pull) -> Int { side.a * pull.x + side.b * pull.y + side.c * pull.w }

// Moves the spot so little that it stays inside each of these sides that it's inside. It leaves any
// edge that it's on the way that it's pulled.
spec fn nudged(sides: [Side], spot: Spot, pull: Pull) -> Spot {
  opaque

  claim every side in sides {
    if depth(side, spot) > 0 { depth(side, result) > 0 }
  }

  claim every side: Side {
    if depth(side, spot) >= 0 { depth(side, result) >= slope(side, pull) }
  }

  claim every side: Side {
    if depth(side, spot) == 0 { depth(side, result) == slope(side, pull) }
  }

  weight = more_than_slopes(sides, pull)
  moved = Spot {
    x: weight * spot.x + pull.x,
    y: weight * spot.y + pull.y,
    w: weight * spot.w + pull.w,
  }

  prove every side: Side {
    depth(side, moved) == weight * depth(side, spot) + slope(side, pull)
  }

  moved
}

spec fn more_than_slopes(sides: [Side], pull: Pull) -> Int {
  claim result > 0 and every side in sides { result + slope(side, pull) > 0 }

  last = sides.last() else return 1
  max(more_than_slopes(sides[..sides.size - 1], pull), 1 - slope(last, pull))
}
