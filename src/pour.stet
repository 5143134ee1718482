// Packs chips into a slab, wherever src/search.stet finds room. Sprinkled chips stay at the
// surface, and should come first. So should large ones, so that the small ones fill the gaps.
//
// A recipe has to keep giving the same floor. Every number here, in the search and in its effort
// decides where chips land, so none of them is free to be tuned.
import ./chip { Chip }
import ./effort { Effort }
import ./geometry { Bounds, Point, origin, rounded }
import ./mix { LooseChip }
import ./search { Search }
import ./slab { Slab }

pub data Pour { slab: Slab, unplaced: List<LooseChip> }

pub fn pour(measured: [LooseChip], far_corner: Point, seed: Int) -> Pour {
  // Each chip is either in the slab or unplaced, and keeps its kind.
  claim every kind: Size {
    result.placed_of(kind) + result.unplaced_of(kind) == measured.count(chip => chip.kind == kind)
  }

  // They're the very stones that were measured out. None is swapped for one that fits more easily.
  claim is_permutation(
    result.slab.chips.map(chip => (chip.kind, chip.stone))
      + result.unplaced.map(chip => (chip.kind, chip.stone)),
    measured.map(chip => (chip.kind, chip.stone)),
  )

  claim result.slab.bounds == Bounds { low: origin, high: far_corner }

  // Only a kind that's mixed has chips that start below the surface.
  claim every chip in result.slab.chips {
    chip.bounds.low.z == 0
      or any loose in measured { loose.kind == chip.kind and not loose.is_sprinkled }
  }

  var slab = Slab(far_corner, cell_size(far_corner, measured.size)), unplaced = List<LooseChip>()
  var search = Search(seed), effort = Effort.full()
  for index, loose in measured {
    // A crowded surface says nothing about the room under it.
    if index > 0 and measured[index - 1].is_sprinkled and not loose.is_sprinkled {
      effort = Effort.full()
      search.start_mix(slab)
    }

    if search.find_room(slab, loose, edit effort) is some(center) {
      if slab.place(Chip(loose.kind, loose.stone, center)) {
        effort = effort.after_fit(loose.volume)
        continue
      }
    }

    unplaced.push(loose)
    effort = effort.after_giving_up()
  }

  Pour { slab, unplaced }
}

pub fn Pour.placed_of(self, kind: Size) -> Size { @slab.chips.count(chip => chip.kind == kind) }
pub fn Pour.unplaced_of(self, kind: Size) -> Size { @unplaced.count(chip => chip.kind == kind) }

// This gives the slab about one cell for every four chips.
fn cell_size(far_corner: Point, chip_count: Size) -> Int {
  volume_each = F64(far_corner.x * far_corner.y * far_corner.z) / F64(chip_count + 1)
  rounded((4.0 * volume_each).cbrt()) + 1
}
