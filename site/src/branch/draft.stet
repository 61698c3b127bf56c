// A market that's being laid out, one stall at a time, solution first.
import random { Rng }
import ../geometry/grid { Point }
import ../geometry/heading
import ../geometry/shape { Shape }
import ../geometry/side { Side }
import ../rules/canopy { Canopy }
import ../rules/cloth { Cloth }
import ../rules/inspection { flaps_in_the_way }
import ../rules/market { Awning, Track, basket_width, lamppost_width, post_width }
import ../rules/rigging { Hinge, Rigging, market_height, market_width, reach }
import ./sites { Site }

// Where a stall is wanted, and what it's to be like. `bank` is -1 above the track and 1 below it.
// An awning that `must_slant` gets a lamppost in the way of every hinge that's parallel to the
// track.
pub data Pitch { x: Int, bank: Int, cloth: Cloth, most_baskets: Int, must_slant: Bool = false }

// `canopies` are the awnings as the solution has them.
pub data Draft {
  track: Track,
  awnings: List<Awning> = [],
  canopies: List<Canopy> = [],
  baskets: List<Site> = [],
  lampposts: List<Site> = [],
}

// Makes one try at a stall, and returns the draft with that in it.
pub fn Draft.with_stall(self, pitch: Pitch, edit rng: Rng) -> Draft? {
  solution = @rigging_at(pitch, edit rng)
  open = pitch.cloth.spread(solution.center, solution.turns)
  if not is_on_board(open) or @baskets.any(basket => holds_middle(open, basket)) { return none }
  far_out = Point(solution.center.x, solution.center.y + 100 * pitch.bank)
  canopy = Canopy(open, solution.fixed_side(far_out))
  if not @has_room_for(canopy) { return none }

  post_sites = sites.around(solution.center, reach, post_width, site => {
    site.is_under(canopy.fixed) and @is_free(site)
  })

  post = try rng.choice(post_sites)
  var draft = copy self
  added = @awnings.size
  draft.awnings.push(Awning { cloth: pitch.cloth, post: post.center, start: solution, solution })
  draft.canopies.push(canopy)
  if pitch.must_slant {
    draft.lampposts.push(try rng.choice(draft.blocking_sites(added)))
  }

  draft.baskets += try draft.baskets_for(added, pitch.most_baskets, edit rng)
  draft.awnings[added].start = try @starting_rigging(pitch, solution, edit rng)
  draft
}

// A center near the track's edge, and a hinge a little beyond that edge.
fn Draft.rigging_at(self, pitch: Pitch, edit rng: Rng) -> Rigging {
  step = heading.step(@track.heading)
  x = pitch.x + rng.between(-4, 4)
  middle = @track.through.y + (x - @track.through.x) * step.y / step.x
  y = middle + pitch.bank * rng.between(2, 10)
  hinge_y = middle + pitch.bank * rng.between(5, 9)
  notches = if pitch.must_slant {
    either_way(edit rng) * rng.between(2, 4)
  } else {
    rng.between(-2, 2)
  }

  slant = heading.tilted(@track.heading, notches)
  Rigging { center: Point(x, y), turns: rng.below(4), hinge: Hinge(Point(0, hinge_y - y), slant) }
}

fn Draft.has_room_for(self, canopy: Canopy) -> Bool {
  @folds_clear(canopy)
    and is_on_board(canopy.folded_flap)
    and @lampposts.all(lamppost => lamppost.is_clear_of(canopy.open))
    and @canopies.all(other => flaps_in_the_way(canopy, other).is_empty())
}

// Whether it folds, and then misses the track and the lampposts.
fn Draft.folds_clear(self, canopy: Canopy) -> Bool {
  folded = canopy.folded()
  canopy.is_hinged()
    and @lampposts.all(lamppost => lamppost.is_clear_of(folded))
    and folded.intersection(@track.ground()).is_empty()
}

fn Draft.is_free(self, site: Site) -> Bool {
  @baskets.all(basket => site.is_apart_from(basket))
    and @lampposts.all(lamppost => site.is_apart_from(lamppost))
    and @awnings.all(awning => site.is_apart_from(post_of(awning)))
}

// The first basket is on the track, so the awning has to overhang it. The others are spread out, so
// that there are few ways to shade them all. None is mostly under another awning.
fn Draft.baskets_for(self, awning: Size, most: Int, edit rng: Rng) -> List<Site>? {
  var left = sites.around(@awnings[awning].solution.center, reach, basket_width, site => {
    site.is_under(@canopies[awning].open)
      and not 1 < @squared_distance_from_track(site.center) < 30
      and @is_free(site)
      and not @canopies[..awning].any(other => holds_middle(other.open, site))
  })

  rng.shuffle(edit left)
  first = try left.min_by(site => @squared_distance_from_track(site.center))
  if @squared_distance_from_track(first.center) > 42 { return none }
  var chosen: List<Site> = [first]
  while chosen.size < most {
    left.retain(site => chosen.all(other => site.is_apart_from(other)))
    chosen.push(left.max_by(site => chosen.sum(other => steps_between(site, other))) else break)
  }

  if chosen.size < 2 { none } else { chosen }
}

// This is from the middle line, and is rounded up. The rails are about 3 steps from that line.
fn Draft.squared_distance_from_track(self, point: Point) -> Int {
  (step, offset) = (heading.step(@track.heading), point.minus(@track.through))
  (step.x * offset.y - step.y * offset.x).pow(2).ceil_div(step.x * step.x + step.y * step.y)
}

// Tries to stand a lamppost near where a flap lands, to narrow the choice of hinges.
pub fn Draft.light(edit self, awning: Size, edit rng: Rng) {
  flap = @canopies[awning].folded_flap
  near = @lamppost_sites(awning, site => not Site { ..site, width: 7 }.is_clear_of(flap))
  if rng.choice(near) is some(site) { @lampposts.push(site) }
}

// Where a lamppost would be hit, whichever hinge along the track the awning was given.
fn Draft.blocking_sites(self, awning: Size) -> List<Site> {
  open = @canopies[awning].open
  flaps = @parallel_hinges(@awnings[awning]).map(side => Canopy(copy open, side).folded_flap)
  if flaps.is_empty() { return [] }
  likely = @lamppost_sites(awning, site => not flaps.any(flap => site.is_clear_of(flap)))
  likely.filter(site => flaps.all(flap => site.overlaps(flap)))
}

// These are the fixed sides of all those that run between the track and the post. Any other leaves
// cloth on the track, or some of the post under the flap.
fn Draft.parallel_hinges(self, awning: Awning) -> List<Side> {
  (step, bed) = (heading.step(@track.heading), @track.ground())
  var found = Set<Side>()
  for y in -reach..=reach {
    for x in -reach..=reach {
      pivot = awning.solution.center.plus(Point(x, y))
      side = Side.right_of(pivot, step)
      fixed = if side.holds(awning.post) { side } else { side.opposite() }
      if not fixed.holds(@track.through) and post_of(awning).is_within(fixed) { found.add(fixed) }
    }
  }

  found.keys().filter(side => bed.within(side).is_empty())
}

// Whether some awning has a hinge that would work if it were alone, but folds it into a neighbor.
pub fn Draft.has_rivals(self) -> Bool {
  for i, awning in @awnings {
    for notches in -5..=5 {
      for y in -6..=6 by 2 {
        hinge = Hinge(Point(0, y), heading.tilted(@track.heading, notches))
        canopy = awning.rigged(Rigging { ..awning.solution, hinge })
        if not post_of(awning).is_under(canopy.fixed) or not @folds_clear(canopy) { continue }
        for j, other in @canopies {
          if j != i and not flaps_in_the_way(canopy, other).is_empty() { return true }
        }
      }
    }
  }

  false
}

// A lamppost is half a step clear of the track and of the solution, open or folded.
fn Draft.lamppost_sites(self, awning: Size, is_wanted: fn(Site) -> Bool) -> List<Site> {
  taken = @canopies.map(canopy => canopy.open.union(canopy.folded_flap)) + [@track.ground()]
  sites.around(@awnings[awning].post, 14, lamppost_width, site => {
    is_wanted(site)
      and taken.all(shape => Site { ..site, width: lamppost_width + 1 }.is_clear_of(shape))
      and @is_free(site)
  })
}

// It's found facing the wrong way, and drawn back from the track if the board has room. The marks
// of a collision there would hide the baskets.
fn Draft.starting_rigging(self, pitch: Pitch, solution: Rigging, edit rng: Rng) -> Rigging? {
  // A zigzag looks the same after half a turn.
  wrong = if pitch.cloth == :zigzag { 1 + 2 * rng.below(2) } else { rng.between(1, 3) }
  turns = (solution.turns + wrong) % 4
  x = solution.center.x + rng.between(-2, 2)

  var furthest: Rigging? = none
  for steps in 2..=20 {
    center = Point(x, solution.center.y + pitch.bank * steps)
    cloth = pitch.cloth.spread(center, turns)
    if not is_on_board(cloth) { break }
    furthest = Rigging { center, turns }
    if cloth.intersection(@track.ground()).is_empty() { break }
  }

  furthest
}

const beyond_the_edges: List<Side> = [
  Side { a: -1, b: 0, c: 0 },
  Side { a: 0, b: -1, c: 0 },
  Side { a: 1, b: 0, c: -market_width },
  Side { a: 0, b: 1, c: -market_height },
]

fn is_on_board(shape: Shape) -> Bool { beyond_the_edges.all(side => shape.within(side).is_empty()) }

fn holds_middle(shape: Shape, site: Site) -> Bool { Site { ..site, width: 0 }.is_under(shape) }

fn post_of(awning: Awning) -> Site { Site { center: awning.post, width: post_width } }

fn steps_between(a: Site, b: Site) -> Int {
  offset = a.center.minus(b.center)
  (offset.x * offset.x + offset.y * offset.y).isqrt()
}

pub fn either_way(edit rng: Rng) -> Int { 2 * rng.below(2) - 1 }
