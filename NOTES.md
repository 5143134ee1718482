# Notes

## Open questions
None.

## Rules that must always hold
1. No two chips overlap, and none sticks out of the slab.
2. No chip goes missing: each one that's mixed or sprinkled is either in the slab or reported as
   unplaced, under its own kind.
3. Every depth cuts the same slab, and a tile shows just what's in the slab at that depth. The sheet
   shows the same floor as the tiles.
4. The pixel counts for cement and chips add up to the whole tile, and are the counts of that tile.
5. The recommended depth is chosen from those counts, and no other depth is nearer the look.
6. The same recipe always gives the same floor.
7. After a run that succeeds, every tile in the folder is from its slab, or the user has been told
   otherwise.
8. The report and the sheet name every kind that has a share but no chip in the slab, and every kind
   that's ground away.
9. Each shape keeps its proportions, whether it's mixed or sprinkled.
10. Every sprinkled chip either touches the surface or is reported as unplaced.
11. Changing only `fill` or the mix's parts moves no sprinkled chip.
12. With `--best-only`, the one tile that's saved is the one that the report recommends. No other is
    written, even for a moment.
13. That tile, the sheet and the report are the same, byte for byte, as without the option.
14. No picture is saved through a link that has its name.
15. Averaged over seeds, the usual tile shows a wide floor's shares, as nearly as README.md says.

## Other rules that a user would notice
- The slab is wider than the tile by about one chip's length on each side, so that the tile's edges
  look like its middle. Chips that would cross the slab's sides lie against them, outside the tile. The
  numbers of chips in the report are for the whole slab.
- No chip stands above the surface, so a depth of 0 shows little but cement and the faces of sprinkled
  chips. Of the mix, small chips show first.
- Sprinkled chips are placed first and then the mix, each from the largest volume to the smallest.
  Mixed flakes and shards lie nearly flat.
- The search for room gives up sooner on fine chips in an overfull slab, and on a large chip that barely
  fits under a fine sprinkle.
- A sprinkled chip is rolled flush: the face that's broadest for the chip's height is level with the
  surface. It starts as a box of just its shape's usual proportions, and never ends up under two thirds
  of the usual thickness, however thin the slab.
- A chip that would stand taller than the slab is broken again at the same width, and laid flat if
  need be. So where the chips barely fit, they're somewhat thinner than usual, and more numerous. A
  mixed chip that breaks unusually thin may go into a slab that's too thin for the rest of its kind.
- Each kind gets its share of the volume to the nearest chip, even where that leaves it well short.
  It gets none only if the share is too small for its smallest size. The report then says so, unless
  it's a mixed kind and `fill` is 0.
- The sentences on kinds that get no chips come before those on kinds that place none. Each group has
  the mixed kinds and then the sprinkled ones, in the recipe's order. The sheet has the same sentences in
  the same order, under its line on unplaced chips, and then those on chips that are ground away. None is
  cut off or printed over anything: one that's too long goes on to further lines.
- A kind has at most 400 different stones, so a sprinkle of more chips than that repeats their outlines.
- A sprinkled chip whose lowest point is just at the recommended depth is ground away, though that tile
  may show it.
- `fill` leaves out all the volume that the rates ask for, even if some of those chips are unplaced.
- Kinds that have the same color name are one color in the counts and the look.
- A look may leave colors out, and they then don't count. Its shares can't add up to over 100%.
- A look that gives more than 0% to a color with no `chips` or `sprinkle` line, above or below it, is
  a mistake in the recipe. The first such color in the look is named, and nothing is saved. A line
  counts even if it gets no chips, as with `fill 0`.
- Depths are sorted, and a repeat is cut once. One that goes through the slab is refused, unless it's
  one of the usual depths of a recipe with no `depths` line, which is just left out.
- Printed shares are rounded so that they add up to 100%. The recommendation uses the exact counts.
- In the pictures, each chip is a little lighter or darker than its color, and a PPM tile has grain.
  The counts go by what's at each pixel, and not by its shade.
- A tile shows what's at the middle of each pixel, so it can miss a chip that's smaller than one. The
  sheet draws outlines, to the nearest 0.01 mm, so it leaves out only a tip that's finer than that.
- On the sheet, long names take room from the bars, and very long ones are squeezed to fit.
- The report is printed only after every picture has been saved.
- A run replaces `sheet.svg` and the tiles that it saves. It leaves other files in the folder alone,
  including an earlier run's tiles of other depths. It fails if a picture would replace the recipe.
  With `--best-only`, the recipe may have the name of a tile that isn't saved.
- A run that succeeds names the folder's other tiles in one line on standard error, shallowest first,
  or says there that the folder can't be listed. It still exits with 0. But if that line can't be
  written, it exits with 3, to keep rule 7.
- A tile is anything directly in the folder, even a folder or a link, whose name a run could have
  given one. So `tile-02mm.ppm` isn't one, and nor is `tile-500mm.ppm`, as no slab is cut that deep.
- SPEC.md gives no limits. Those on lengths keep the geometry exact. Those of 10,000 pixels a side
  and 5,000,000 chips, mixed and sprinkled together, keep a tile and the slab to about a gigabyte of
  memory each. The sheet takes more for each depth.
- In a recipe, a comment is a line that starts with `#`, or what follows a `#` that stands by itself.
