# Notes

## Open questions
- SPEC.md doesn't say how a look is requested. Here it's the share of the floor that the client
  wants some colors, or the cement, to have. The nearest depth is the one whose shares differ from
  those by the fewest points in total.
- SPEC.md doesn't say whether proportions are by weight or by volume. Here they're by volume.

## Rules that must always hold
1. No two chips overlap, and none sticks out of the slab.
2. No chip goes missing: each one in the mix is either in the slab or reported as unplaced, under
   its own kind.
3. Every depth cuts the same slab, and a tile shows just what's in the slab at that depth.
4. The pixel counts for cement and chips add up to the whole tile, and are the counts of that tile.
5. The recommended depth is chosen from those counts, and no other depth is nearer the look.
6. The same recipe always gives the same floor.
