// Lays out a numbered market from its size and number alone. Players swap these by number, so every
// choice here and in draft.stet is frozen, down to the order of the random draws. Nothing uses
// floats, which could differ between browsers.
import random { Rng }
import ../geometry/grid { Point }
import ../geometry/heading
import ../rules/cloth { Cloth }
import ../rules/inspection { faults }
import ../rules/market { Market, Track }
import ../rules/scene { Scene }
import ./draft { Draft, Pitch, either_way }
import ./numbered { MarketSize, Numbered }

// A stall that won't fit in this many tries is likely to have been crowded out by the others.
const tries_for_a_stall = 80

// `most_slant` is how many notches the track may be from level, and `most_baskets` is for a stall.
// `slanted` awnings have no working hinge along the track, and rivals can fold into each other.
data Recipe {
  places: List<Int>,
  most_slant: Int,
  most_baskets: Int,
  slanted: Size = 0,
  needs_rivals: Bool = false,
  tip: Text,
}

fn recipe_for(size: MarketSize) -> Recipe {
  match size {
    :quiet => Recipe {
      places: [15, 36, 57],
      most_slant: 3,
      most_baskets: 4,
      tip: "Turn each awning until it fits its baskets and its post, then hinge it beside the track.",
    }
    :busy => Recipe {
      places: [14, 28, 44, 58],
      most_slant: 3,
      most_baskets: 4,
      slanted: 1,
      tip: "Where a lamppost stops a flap from folding straight back, slant its hinge.",
    }
    :packed => Recipe {
      places: [12, 16, 34, 38, 56, 60],
      most_slant: 2,
      most_baskets: 3,
      slanted: 2,
      needs_rivals: true,
      tip: "Slant the hinges round the lampposts, and leave each neighbor room to fold.",
    }
  }
}

// Drafts are made until the inspection passes one. slow/every_market.sh shows that this always
// ends.
pub fn market_for(wanted: Numbered) -> Market {
  claim result.name == wanted.name()

  // It can be cleared, by the plan that Hint gives away.
  claim faults(Scene(result, result.solution())).is_empty()

  recipe = recipe_for(wanted.size)
  var rng = random.stream(wanted.size.awnings, wanted.number)
  loop {
    found = lay_out(recipe, wanted.number, edit rng) else continue

    // Colors and letters go from left to right, and so don't tell which stalls were fitted first.
    market = Market {
      name: wanted.name(),
      tip: recipe.tip,
      track: found.track,
      baskets: found.baskets.map(site => site.center).sorted_by(at => at.x),
      lampposts: found.lampposts.map(site => site.center).sorted_by(at => at.x),
      awnings: found.awnings.sorted_by(awning => awning.solution.center.x),
    }

    if faults(Scene(market, market.solution())).is_empty() { return market }
  }
}

fn lay_out(recipe: Recipe, number: Int, edit rng: Rng) -> Draft? {
  var draft = Draft { track: track_for(recipe, number, edit rng) }
  cloths = cloths_for(recipe.places.size, number, edit rng)
  first_bank = either_way(edit rng)
  var order = List.filled_by(cloths.size, i => i), still_to_slant = recipe.slanted
  rng.shuffle(edit order)
  for i in order {
    // Along the track, the stalls take turns at its two sides.
    bank = if i % 2 == 0 { first_bank } else { -first_bank }
    pitch = Pitch { x: recipe.places[i], bank, cloth: cloths[i], most_baskets: recipe.most_baskets }

    // Not every cloth can be made to slant at every pitch, so the job may pass to the next stall.
    if still_to_slant > 0
        and fit_stall(draft, Pitch { ..pitch, must_slant: true }, edit rng) is some(larger) {
      (draft, still_to_slant) = (larger, still_to_slant - 1)
    } else {
      draft = try fit_stall(draft, pitch, edit rng)
    }
  }

  if still_to_slant > 0 { return none }
  for awning in 0..draft.awnings.size {
    if rng.below(3) > 0 { draft.light(awning, edit rng) }
  }

  if recipe.needs_rivals and not draft.has_rivals() { none } else { draft }
}

fn fit_stall(draft: Draft, pitch: Pitch, edit rng: Rng) -> Draft? {
  for _ in 0..tries_for_a_stall {
    if draft.with_stall(pitch, edit rng) is some(larger) { return larger }
  }

  none
}

// The odd numbers have level tracks, and the even ones slanting tracks.
fn track_for(recipe: Recipe, number: Int, edit rng: Rng) -> Track {
  notches = if number % 2 == 1 {
    0
  } else {
    either_way(edit rng) * rng.between(1, recipe.most_slant)
  }

  Track { through: Point(36, 24 + rng.between(-2, 2)), heading: heading.tilted(0, notches) }
}

// The number decides one of the cloths, so any nine markets in a row have all nine.
fn cloths_for(count: Size, number: Int, edit rng: Rng) -> List<Cloth> {
  sure = Cloth.all[number % Cloth.all.size]
  var cloths = rng.sample(Cloth.all.filter(cloth => cloth != sure), count - 1)
  cloths.insert(rng.below(count), sure)
  cloths
}
