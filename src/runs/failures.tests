// The messages and exit codes of runs that fail.
import server/scenarios { CommandResult, run_command, start_command, write_file }
import ../main { saved, small_floor, with_recipe, write_recipe }

test "each failure has its message and exit code" with scenarios {
  with_recipe(small_floor, () => {
    expect run_command("x -o out")
      == CommandResult { exit_code: 2, stderr: "terrazzo: \"x\": no such file or folder\n" }

    write_file("bad", "cement white\ntile wide")
    expect run_command("bad -o out") == CommandResult {
      exit_code: 1,
      stderr: "terrazzo: bad:2: `wide` has to be a number of millimeters, with at most two decimal places\n",
    }

    write_file("empty", "")
    expect run_command("empty -o out") == CommandResult {
      exit_code: 1,
      stderr: "terrazzo: empty: the recipe needs a line `cement COLOR`\n",
    }

    expect run_command("floor -o floor/out")
      == CommandResult { exit_code: 3, stderr: "terrazzo: \"floor/out\": it isn't a folder\n" }

    expect run_command("floor").exit_code == 2
    expect run_command("--help").stdout.contains("usage")
  })
}

test "failures keep their exit codes with --best-only" with scenarios {
  with_recipe(small_floor, () => {
    write_recipe("bad", "chips nero 4 chunk 1")
    mistaken = run_command("bad --out out --best-only")
    expect mistaken.exit_code == 1 and mistaken.stdout == "" and mistaken.stderr.contains("nero")
    expect run_command("x -o out --best-only").exit_code == 2
    expect run_command("floor -o floor/out --best-only").exit_code == 3
  })
}

test "a depth through the slab, a look of over 100% and too many chips are refused" with scenarios {
  (lines, message) = each(
    (
      "chips rosso 4-6 chunk 1\ndepths 3 12",
      "floor: grinding 12 mm would go through a slab of 12 mm",
    ),
    (
      "chips rosso 4-6 chunk 1\nlook cement 50%\nlook rosso 50.01%",
      "floor: the look's shares add up to more than 100%",
    ),
    (
      "chips rosso 0.5 chunk 1\ntile 2000",
      "the slab would need over 5,000,000 chips. Use a smaller tile or a thinner slab",
    ),
  )

  with_recipe(lines, () => {
    expect run_command("floor --out out")
      == CommandResult { exit_code: 1, stderr: "terrazzo: {message}\n" }
    scenarios.main_host().edit_disk(disk => { expect not disk.is_folder("out") })
  })
}

test "a look that asks for a color with no chips is refused, and nothing is saved" with scenarios {
  (lines, name) = each(
    ("look verde 20%", "verde"),
    ("color nero #202020\nlook cement 60%\nlook verde 0%\nlook nero 0.01%\nlook rosso 30%", "nero"),
  )

  with_recipe("chips rosso 4-8 chunk 1\nfill 30\ntile 20\npixels 10\n{lines}", () => {
    expect run_command("floor --out out") == CommandResult {
      exit_code: 1,
      stderr: "terrazzo: floor: the look asks for `{name}`, but no `chips` line uses that color\n",
    }

    scenarios.main_host().edit_disk(disk => { expect not disk.is_folder("out") })
  })
}

test "a bad sprinkle is a mistake in the recipe" with scenarios {
  (lines, message) = each(
    (
      "sprinkle verde 5 chunk 13.5\nsprinkle rosso 3 chunk 13.5",
      "floor: the `sprinkle` rates would fill the whole slab of 10 mm",
    ),
    (
      "sprinkle verde 20 block 100.01\nthickness 100",
      "floor:5: `100.01` has to be from 0.01 to 100 kg per square meter, in hundredths",
    ),
    (
      "color nero #202020\nsprinkle verde 8 flake 1\nlook verde 10%\nlook nero 5%",
      "floor: the look asks for `nero`, but no `chips` line uses that color",
    ),
  )

  with_recipe("chips rosso 4 chunk 1\n{lines}\ntile 20\npixels 10", () => {
    expect run_command("floor --out out")
      == CommandResult { exit_code: 1, stderr: "terrazzo: {message}\n" }
  })
}

test "a tile that's given as the recipe is refused" with scenarios {
  with_recipe(small_floor, () => {
    write_file("tile-1mm.ppm", "P6\n1 1\n255\n@@@")
    result = run_command("tile-1mm.ppm -o out")
    expect result.exit_code == 1 and result.stdout == "" and result.stderr.contains("P6")
  })
}

test "a folder that can't be made is a failure, even for a floor with no chips" with scenarios {
  with_recipe("chips rosso 4 chunk 1\nfill 0\ntile 20\npixels 10", () => {
    expect run_command("floor --out floor/out")
      == CommandResult { exit_code: 3, stderr: "terrazzo: \"floor/out\": it isn't a folder\n" }
  })
}

test "no depth is recommended if a picture can't be saved" with scenarios {
  name = each("tile-1mm.ppm", "sheet.svg")
  option = each("", "--best-only")
  with_recipe(small_floor, () => {
    write_file("out/{name}/in_the_way", "")
    expect run_command("floor -o out {option}")
      == CommandResult { exit_code: 3, stderr: "terrazzo: \"out/{name}\": it's a folder\n" }
  })
}

test "a full disk leaves the earlier pictures whole, and prints no report" with scenarios {
  with_recipe(small_floor, () => {
    write_recipe("other", "{small_floor}\nseed 2")
    expect run_command("floor -o out").exit_code == 0
    earlier = saved("out/tile-0mm.ppm")

    scenarios.main_host().edit_disk(disk => { disk.free_bytes = 100 })
    expect run_command("other -o out") == CommandResult {
      exit_code: 3,
      stderr: "terrazzo: \"out/tile-0mm.ppm\": the disk is full\n",
    }

    expect saved("out/tile-0mm.ppm") == earlier
  })
}

test "a reader that goes away ends the tool with 141" with scenarios {
  with_recipe(small_floor, () => {
    process = start_command("floor -o out")
    process.close_output()
    expect process.wait_for_exit(1m) == 141
  })
}
