// Helpers that run the real main on a simulated machine. The tests that use them are in src/runs/,
// which has a file for each subject.
import io
import server/scenarios { CommandResult, read_file_bytes, run_command, write_file }

// Returns a whole recipe, which has these lines and the colors rosso and verde.
pub fn recipe_text(lines: Str) -> Text {
  "cement #e0e0e0\ncolor rosso #e02020\ncolor verde #20e020\n{lines}"
}

// The lines for a test that just needs some floor. Of its depths, 1 mm is recommended.
pub const small_floor: Str = """
  chips rosso 4-6 chunk 3
  chips verde 2 flake 1
  chips rosso 9 block 3
  fill 35
  thickness 7
  tile 20
  pixels 40
  depths 0 1 3
  look cement 80
  look verde 5
  """

// Runs `scene` on a machine where the file "floor" is the recipe with these lines.
pub fn with_recipe(lines: Str, scene: fn()) {
  scenarios.run(main, autostart: false, files: [("floor", recipe_text(lines))], scene)
}

pub fn write_recipe(path: Str, lines: Str) { write_file(path, recipe_text(lines)) }

// Checks that the recipe with these lines gives just this report, and no warning.
pub fn check_report(lines: Str, report: Str, option: Str = "") {
  with_recipe(lines, () => {
    expect run_command("floor --out out {option}") == CommandResult { stdout: report }
  })
}

pub fn names_in(folder: Str) -> List<Text> {
  scenarios.main_host().run_function(() => io.list_names("./{folder}"))
}

pub fn saved(path: Str) -> List<u8> { read_file_bytes(path) else panic("it wasn't saved") }

pub fn saved_sheet() -> Text {
  saved("out/sheet.svg").into_text() else panic("it isn't UTF-8")
}

// Checks that both folders have each of these pictures, with the same bytes.
pub fn check_pictures_match(folder: Str, other: Str, names: [Text]) {
  for name in names { expect saved("{folder}/{name}") == saved("{other}/{name}") }
}
