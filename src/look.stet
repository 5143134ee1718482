// Picks the depth that's nearest the requested look, from the pixel counts alone.
import ./recipe { Percent, Recipe, Target, cement }
import ./tile { Exposure }

// With no look in the recipe, the floor should show each material as it was mixed.
pub fn wanted(recipe: Recipe) -> List<Target> {
  claim if not recipe.look.is_empty() { result == recipe.look }

  if not recipe.look.is_empty() { return recipe.look }
  var parts = List.filled(recipe.materials.size, 0)
  for kind in recipe.kinds { parts[kind.material] += kind.parts.units }
  var shares = Percent(recipe.fill).split_by_weights(parts) else panic("a recipe has chips")
  shares[cement] = 100 - recipe.fill
  List.filled_by(shares.size, material => Target { material, share: shares[material] })
}

// How far a material is from its share, either way. Nothing is rounded: each pixel too many or too
// few counts 10,000, as a share is in ten-thousandths.
spec fn miss(exposure: Exposure, target: Target) -> Int {
  shown = 10_000 * (exposure.counts.get(target.material) else 0)
  asked = target.share.units * exposure.total
  max(shown - asked, asked - shown)
}

pub spec fn total_miss(exposure: Exposure, look: [Target]) -> Int {
  look.sum(target => miss(exposure, target))
}

fn distance(exposure: Exposure, look: [Target]) -> Int {
  claim result == total_miss(exposure, look)

  look.sum(
    target => (
      exposure.counts[target.material] * 10_000 - target.share.units * exposure.total
    ).abs()
  )
}

// The same distance in percentage points, for people to read.
pub fn points_off(exposure: Exposure, look: [Target]) -> Percent {
  Percent.from_ratio(distance(exposure, look), 100 * exposure.total, :half_up)
    else panic("a tile has pixels")
}

// Returns the position of the nearest exposure. If several are equally near, it's the first.
pub fn nearest(exposures: [Exposure], look: [Target]) -> Size {
  require exposures.size > 0

  // Pixels can only be compared between tiles of one size.
  require every exposure in exposures { exposure.total == exposures[0].total }
  claim result < exposures.size
  claim every other in exposures {
    total_miss(exposures[result], look) <= total_miss(other, look)
  }

  claim every other in exposures[..result] {
    total_miss(exposures[result], look) < total_miss(other, look)
  }

  // Nobody is sent to a depth when another is nearer for one color and no worse for the rest.
  claim every other in exposures {
    if every target in look { miss(other, target) <= miss(exposures[result], target) } {
      every target in look { miss(other, target) == miss(exposures[result], target) }
    }
  }

  exposures.find_min_by(exposure => distance(exposure, look)) else panic("there are exposures")
}
