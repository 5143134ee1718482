# Notes

## Open questions
None.

## Rules that must always hold
1. No two chips overlap, and none sticks out of the slab.
2. No chip goes missing: each one that's mixed or sprinkled is either in the slab or reported as
   unplaced, under its own kind. A sprinkled chip that's in the slab touches the surface.
3. Every depth cuts the same slab, and a tile shows just what's in the slab at that depth. The sheet
   shows the same floor as the tiles.
4. The pixel counts for cement and chips add up to the whole tile, and are the counts of that tile.
5. The recommended depth is chosen from those counts, and no other depth is nearer the look.
6. The same recipe always gives the same floor, since a client may have approved it already.
7. After a run that succeeds, every tile in the folder is from its slab, or the user has been told
   otherwise. One line on standard error names the other tiles, shallowest first, or says that the folder
   can't be listed, and the run exits with 3 if that line can't be written. A tile is anything directly in
   the folder, even a folder or a link, whose name a run could have given one. So `tile-02mm.ppm` isn't
   one, and nor is `tile-500mm.ppm`, as no slab is cut that deep.
8. The report and the sheet name every kind that has a share but no chip in the slab, and every kind
   that's ground away. A mixed kind has no share if `fill` is 0. Both have the same sentences in the same
   order: kinds that get no chips, kinds that place none, and then kinds that are ground away. Each group has
   the mixed kinds and then the sprinkled ones, in the recipe's order. On the sheet, they're under the line
   on unplaced chips, and one that's too long goes on to further lines, so none is cut off or hides anything.
9. Each shape keeps its proportions, whether it's mixed or sprinkled.
10. Changing only `fill` or the mix's parts moves no sprinkled chip.
11. With `--best-only`, the recommended tile is saved, and no other is written, even for a moment. That
    tile, the sheet and the report are the same, byte for byte, as without the option.
12. No picture is saved over the recipe, or through a link that has its name. The run fails instead.
13. Averaged over seeds, the usual tile shows a wide floor's shares, as nearly as README.md says.

## Other rules that a user would notice

### The recipe
- A comment is a line that starts with `#`, or what follows a `#` that stands by itself.
- Kinds that have the same color name are one color in the counts and the look.
- Colors that a look leaves out don't count. Its shares can't add up to over 100%.
- If a look asks for colors that have no `chips` or `sprinkle` line, the first of them is named, and nothing
  is saved. A line counts whether it's above or below the look, and even if it gets no chips.
- Depths are sorted, and a repeat is cut once. One that goes through the slab is refused, unless it's
  one of the usual depths of a recipe with no `depths` line, which is just left out.
- SPEC.md gives no limits. Those on lengths keep the geometry exact. Those on pixels and on chips, mixed
  and sprinkled together, keep a tile and the slab to about a gigabyte of memory each.

### The slab
- The slab is wider than the tile by about one chip's length on each side, so that the tile's edges
  look like its middle. Chips that would cross the slab's sides lie against them, outside the tile. The
  numbers of chips in the report are for the whole slab.
- Each kind gets its share of the volume to the nearest chip, even where that leaves it well short.
  It gets none only if the share is too small for its smallest size.
- A kind has at most 400 different stones, so a sprinkle of more chips than that repeats their outlines.
- A chip that would stand taller than the slab is broken again at the same width, and laid flat if
  need be. So where the chips barely fit, they're somewhat thinner than usual, and more numerous. A
  mixed chip that breaks unusually thin may go into a slab that's too thin for the rest of its kind.
- A sprinkled chip is rolled flush: the face that's broadest for the chip's height is level with the
  surface. It starts as a box of just its shape's usual proportions, and never ends up under two thirds
  of the usual thickness, however thin the slab.
- The mix is placed from the largest volume to the smallest. Its flakes and shards lie nearly flat.
- The search for room gives up sooner on fine chips in an overfull slab, and on a large chip that barely
  fits under a fine sprinkle.

### The pictures
- No chip stands above the surface, so a depth of 0 shows little but cement and the faces of sprinkled
  chips. Of the mix, small chips show first.
- Each chip is a little lighter or darker than its color, and a PPM tile has grain.
- A tile can miss a chip that's smaller than a pixel. The sheet draws outlines, to the nearest 0.01 mm, so
  it leaves out only a tip that's finer than that.
- A sprinkled chip that ends just at the recommended depth is ground away, though that tile may show it.
- On the sheet, long names take room from the bars, and very long ones are squeezed to fit.
- A run replaces `sheet.svg` and the tiles that it saves, and prints the report only after all are saved.
  With `--best-only`, the recipe may have the name of a tile that isn't saved.
