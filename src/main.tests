// These tests run the real main on a simulated machine.
import server/scenarios { CommandResult, run_command, start_command, write_file }

const small_floor: Str = """
  cement white
  color rust #b5482f
  color coal #222
  chips rust 4-6 chunk 3
  chips coal 2 flake 1
  chips rust 9 block 3
  fill 35
  thickness 7
  tile 20
  pixels 40
  depths 0 1 3
  """

fn with_tool(scene: fn()) {
  scenarios.run(main, autostart: false, files: [("floor", small_floor)], scene)
}

test "the report lists unplaced chips by kind" with scenarios {
  report = """
    Slab: 40 x 40 x 7 mm, seed 1

    Chips  Size    Shape  Mixed  Placed  Unplaced
    rust   4-6 mm  chunk     36      36         0
    coal   2 mm    flake    420     420         0
    rust   9 mm    block      3       0         3

    3 chips couldn't be placed, so cement fills 15.0% more of the slab than the recipe says.

    """

  with_tool(() => {
    expect run_command("floor") == CommandResult { stdout: report }
  })
}

test "each failure has its message and exit code" with scenarios {
  with_tool(() => {
    expect run_command("x")
      == CommandResult { exit_code: 2, stderr: "terrazzo: \"x\": no such file or folder\n" }

    write_file("bad", "cement white\ntile wide")
    expect run_command("bad") == CommandResult {
      exit_code: 1,
      stderr: "terrazzo: bad:2: `wide` has to be a number of millimeters, with at most two decimal places\n",
    }

    write_file("empty", "")
    expect run_command("empty") == CommandResult {
      exit_code: 1,
      stderr: "terrazzo: empty: the recipe needs a line `cement COLOR`\n",
    }

    expect run_command("").exit_code == 2
    expect run_command("--help").stdout.contains("usage")
  })
}

test "a reader that goes away ends the tool with 141" with scenarios {
  with_tool(() => {
    process = start_command("floor")
    process.close_output()
    expect process.wait_for_exit(1m) == 141
  })
}
