// Grinds one slab to each of the recipe's depths, and recommends one of them.
import ./look { total_miss, wanted }
import ./mix
import ./recipe { Depth, Recipe }
import ./slab { Slab }
import ./tile { Exposure, Tile, Window, cut }

// `recommended` is a position in `exposures`, which has one for each of the recipe's depths.
pub data Survey { exposures: List<Exposure>, recommended: Size }

pub fn Survey.best_depth(self) -> Depth { @exposures[@recommended].depth }

pub fn window_of(recipe: Recipe) -> Window {
  claim result.side == recipe.tile and result.pixels == recipe.pixels

  // The tile is sawn from the middle of the slab.
  claim if mix.far_corner(recipe) returns corner {
    corner.x == corner.y == result.margin + result.side.units + result.margin
  }

  Window { margin: mix.margin(recipe), side: recipe.tile, pixels: recipe.pixels }
}

// Each tile is passed to `keep` and then dropped, since tiles can be large.
pub fn survey<E>(recipe: Recipe, slab: Slab, keep: fn(Tile) fails E) -> Survey {
  proved require recipe.has_ordered_depths()

  // Every depth's counts come from this slab.
  claim if succeeds {
    result.exposures.size == recipe.depths.size and every index, depth in recipe.depths {
      result.exposures[index] == cut(slab, window_of(recipe), depth).exposure(slab, recipe)
    }
  }

  // `keep` is given the very tiles that are counted, each once and in order.
  claim before hand_over(tile, _) {
    recipe.depths.get(hand_over.calls.size) is some(depth)
      and tile == cut(slab, window_of(recipe), depth)
  }

  claim if succeeds { hand_over.calls.size == recipe.depths.size }

  // By those counts, no depth is nearer the look than the recommended one.
  claim if succeeds {
    result.recommended < result.exposures.size and every other in result.exposures {
      total_miss(result.exposures[result.recommended], wanted(recipe))
        <= total_miss(other, wanted(recipe))
    }
  }

  // Nobody grinds deeper for nothing: every shallower depth is further from the look.
  claim if succeeds {
    best = result.exposures[result.recommended]
    every other in result.exposures {
      if other.depth < best.depth {
        total_miss(best, wanted(recipe)) < total_miss(other, wanted(recipe))
      }
    }
  }

  var exposures = List<Exposure>()
  for depth in recipe.depths {
    tile = cut(slab, window_of(recipe), depth)
    hand_over(tile, keep)
    exposures.push(tile.exposure(slab, recipe))
  }

  recommended = look.nearest(exposures, wanted(recipe))
  Survey { exposures, recommended }
}

// A claim can't name the calls of `keep` itself, so each of them has to go through here.
fn hand_over<E>(tile: Tile, keep: fn(Tile) fails E) { keep(tile) }
