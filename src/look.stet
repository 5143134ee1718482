// Picks the depth that's nearest the requested look, from the pixel counts alone.
import ./recipe { Kind, Percent, Recipe, Target, cement }
import ./tile { Exposure }

// With no look in the recipe, a sprinkled floor should show the most stone, and any other should
// show each material as it was mixed.
pub fn wanted(recipe: Recipe) -> List<Target> {
  claim if not recipe.look.is_empty() { result == recipe.look }
  claim if recipe.look.is_empty() and any kind in recipe.kinds { kind.dose is :sprinkled(_) } {
    result == [Target { material: cement, share: 0 }]
  }

  claim if recipe.look.is_empty() and every kind in recipe.kinds { kind.dose is :mixed(_) } {
    result.size == recipe.materials.size and every material, target in result {
      target.material == material and is_as_mixed(target, recipe)
    }
  }

  if not recipe.look.is_empty() { return recipe.look }
  if recipe.has_sprinkle() { return [Target { material: cement, share: 0 }] }

  var parts = List.filled(recipe.materials.size, 0)
  for index, kind in recipe.kinds {
    invariant parts.sum() == recipe.kinds[..index].sum(each => each.parts().units)
    invariant every material, amount in parts {
      amount == parts_of(material, recipe.kinds[..index])
    }

    parts[kind.material] += kind.parts().units
  }

  var shares = Percent(recipe.fill).split_by_weights(parts) else panic("a recipe has chips")
  shares[cement] = 100 - recipe.fill
  List.filled_by(shares.size, material => Target { material, share: shares[material] })
}

// Whether this is the material's share of the mix's volume, to within a hundredth of a point.
spec fn is_as_mixed(target: Target, recipe: Recipe) -> Bool {
  if target.material == cement { return target.share.units + recipe.fill.units == 10_000 }
  all_parts = recipe.kinds.sum(kind => kind.parts().units)
  parts = parts_of(target.material, recipe.kinds)
  -all_parts < target.share.units * all_parts - recipe.fill.units * parts < all_parts
}

spec fn parts_of(material: Int, kinds: [Kind]) -> Int {
  kinds.sum(kind => if kind.material == material { kind.parts().units } else { 0 })
}

// How far a material is from its share, either way. Nothing is rounded: each pixel too many or too
// few counts 10,000, as a share is in ten-thousandths.
spec fn miss(exposure: Exposure, target: Target) -> Int {
  shown = 10_000 * (exposure.counts.get(target.material) else 0)
  asked = target.share.units * exposure.total
  max(shown - asked, asked - shown)
}

pub spec fn total_miss(exposure: Exposure, look: [Target]) -> Int {
  look.sum(target => miss(exposure, target))
}

fn distance(exposure: Exposure, look: [Target]) -> Int {
  claim result == total_miss(exposure, look)

  look.sum(
    target => (
      exposure.counts[target.material] * 10_000 - target.share.units * exposure.total
    ).abs()
  )
}

// The same distance in percentage points, for people to read.
pub fn points_off(exposure: Exposure, look: [Target]) -> Percent {
  // It's right to the nearest hundredth.
  spec error = result.units * exposure.total - total_miss(exposure, look)
  claim -exposure.total <= 2 * error <= exposure.total

  Percent.from_ratio(distance(exposure, look), 100 * exposure.total, :half_up)
    else panic("a tile has pixels")
}

// Returns the position of the nearest exposure. If several are equally near, it's the first.
pub fn nearest(exposures: [Exposure], look: [Target]) -> Size {
  require exposures.size > 0

  // Pixels can only be compared between tiles of one size.
  require every exposure in exposures { exposure.total == exposures[0].total }
  claim result < exposures.size
  claim every other in exposures {
    total_miss(exposures[result], look) <= total_miss(other, look)
  }

  claim every other in exposures[..result] {
    total_miss(exposures[result], look) < total_miss(other, look)
  }

  // Nobody is sent to a depth when another is nearer for one color and no worse for the rest.
  claim every other in exposures {
    if every target in look { miss(other, target) <= miss(exposures[result], target) } {
      every target in look { miss(other, target) == miss(exposures[result], target) }
    }
  }

  exposures.find_min_by(exposure => distance(exposure, look)) else panic("there are exposures")
}
