// Reads a recipe, which has a setting on each line. README.md describes them.
import colors { Color }
import ./recipe {
  Amount, ChipSize, Depth, Dose, Kind, Material, Millimeters, Parts, Percent, Rate, Recipe,
  Resolution, Share, Target, Thickness, TileSize, cement, layer_thickness, mm,
}
import ./shapes { Shape }

// `line` is none if no one line is at fault.
pub data RecipeError { line: Int?, message: Text }

// A mistake whose line isn't known yet.
data Mistake { message: Text }

table Setting | usage: Str                      | can_repeat: Bool {
  cement      | "cement COLOR"                  | false
  color       | "color NAME COLOR"              | true
  chips       | "chips NAME SIZE SHAPE PARTS"   | true
  sprinkle    | "sprinkle NAME SIZE SHAPE RATE" | true
  fill        | "fill PERCENT"                  | false
  thickness   | "thickness MM"                  | false
  tile        | "tile MM"                       | false
  pixels      | "pixels COUNT"                  | false
  depths      | "depths MM..."                  | false
  look        | "look NAME PERCENT"             | true
  seed        | "seed NUMBER"                   | false
}

const usual_depths: List<Depth> = [0.5, 1, 2, 3, 4, 6]

pub fn parse(text: Str) -> Recipe {
  claim if succeeds { result.has_ordered_depths() }

  // No depth goes through the slab.
  claim if succeeds {
    every depth in result.depths { depth < result.thickness }
  }

  // The look asks for no color that's neither mixed nor sprinkled.
  claim if succeeds {
    every target in result.look {
      if target.material != cement and target.share > 0 {
        any kind in result.kinds { kind.material == target.material }
      }
    }
  }

  // The cement's color, the thickness and the depths are placeholders until the end.
  var draft = Recipe {
    materials: [Material { name: "cement", color: colors.rgb(0, 0, 0) }],
    kinds: [],
    fill: 50,
    thickness: 1,
    tile: 200,
    pixels: 1000,
    depths: [],
    look: [],
    seed: 1,
  }

  var given = Set<Setting>()
  for index, line in text.trim_prefix("\u{feff}").lines() {
    read_line(edit draft, edit given, line) catch mistake {
      fail RecipeError { line: index + 1, message: mistake.message }
    }
  }

  complete(edit draft, given) catch mistake {
    fail RecipeError { line: none, message: mistake.message }
  }

  draft
}

fn read_line(edit draft: Recipe, edit given: Set<Setting>, line: Str) {
  // A # that's joined to a word begins a color, unless it also begins the line.
  var words = line.words().list()
  if words.find("#") is some(comment) { words.truncate(comment) }
  first = words.first() else return
  if first.starts_with("#") { return }

  setting = Setting.from_name(first) else {
    names = Setting.all.map(each => each.name).join(", ")
    fail Mistake { message: "`{first}` isn't a setting. The settings are {names}" }
  }

  if given.has(setting) and not setting.can_repeat {
    fail Mistake { message: "`{first}` is given twice" }
  }

  given.add(setting)
  apply(edit draft, setting, words[1..])
}

fn apply(edit draft: Recipe, setting: Setting, values: [Str]) {
  match (setting, values) {
    (:cement, [color]) => draft.materials[cement].color = read_color(color)
    (:color, [name, color]) => {
      if not name.char_list().all(is_printable) { fail misfit(name, "a name that can be printed") }
      if draft.materials.any(material => material.name == name) {
        fail Mistake { message: "the name `{name}` is already in use" }
      }

      draft.materials.push(Material { name, color: read_color(color) })
    }
    (:chips, [name, size, shape, parts]) => {
      draft.kinds.push(read_kind(find_material(draft, name), size, shape, () => read_parts(parts)))
    }
    (:sprinkle, [name, size, shape, rate]) => {
      draft.kinds.push(read_kind(find_material(draft, name), size, shape, () => read_rate(rate)))
    }
    (:fill, [share]) => draft.fill = read_share(share)
    (:thickness, [word]) => {
      draft.thickness = Thickness.of(read_length(word)) else fail misfit(word, "from 1 to 500 mm")
    }
    (:tile, [word]) => {
      draft.tile = TileSize.of(read_length(word)) else fail misfit(word, "from 1 to 2000 mm")
    }
    (:pixels, [word]) => {
      count = word.to_int() else fail misfit(word, "a whole number")
      draft.pixels = Resolution.of(count) else fail misfit(word, "from 1 to 10000")
    }
    (:depths, [_, ..]) => for word in values {
      draft.depths.push(Depth.of(read_length(word)) else fail misfit(word, "from 0 to 500 mm"))
    }
    (:look, [name, share]) => {
      material = find_material(draft, name)
      if draft.look.any(target => target.material == material) {
        fail Mistake { message: "the look already has a share for `{name}`" }
      }

      draft.look.push(Target { material, share: read_share(share) })
    }
    (:seed, [word]) => draft.seed = word.to_int() else fail misfit(word, "a whole number")
    else => fail Mistake { message: "write this line as `{setting.usage}`" }
  }
}

// Fills in what depends on other lines, and checks the lines against each other.
fn complete(edit draft: Recipe, given: Set<Setting>) {
  if not given.has(:cement) { fail missing(:cement) }
  if not given.has(:chips) { fail missing(:chips) }
  largest = draft.kinds.map(kind => kind.largest).max() else panic("a `chips` line adds a kind")
  if not given.has(:thickness) { draft.thickness = max(largest * 2, 10) }
  if not given.has(:depths) {
    draft.depths = usual_depths.filter(depth => depth < draft.thickness)
  }

  draft.depths.sort()
  draft.depths.dedup()
  if draft.depths.first_where(depth => depth >= draft.thickness) is some(depth) {
    fail Mistake {
      message: "grinding {mm(depth)} mm would go through a slab of {mm(draft.thickness)} mm",
    }
  }

  if layer_thickness(draft.total_rate()) >= F64(draft.thickness.units) {
    fail Mistake {
      message: "the `sprinkle` rates would fill the whole slab of {mm(draft.thickness)} mm",
    }
  }

  if draft.look.sum(target => target.share.units) > Percent(100).units {
    fail Mistake { message: "the look's shares add up to more than 100%" }
  }

  if draft.look.first_where(target => lacks_chips(target, draft.kinds)) is some(target) {
    name = draft.materials[target.material].name
    fail Mistake { message: "the look asks for `{name}`, but no `chips` line uses that color" }
  }
}

fn lacks_chips(target: Target, kinds: [Kind]) -> Bool {
  needs_chips = target.material != cement and target.share > 0
  needs_chips and not kinds.any(kind => kind.material == target.material)
}

fn missing(setting: Setting) -> Mistake {
  Mistake { message: "the recipe needs a line `{setting.usage}`" }
}

fn misfit(word: Str, expected: Str) -> Mistake {
  Mistake { message: "`{word}` has to be {expected}" }
}

// Names go to the terminal and into SVG, which doesn't allow the last two.
fn is_printable(char: Char) -> Bool {
  not char.is_unsafe_to_print() and char is not '\u{fffe}' | '\u{ffff}'
}

fn find_material(draft: Recipe, name: Str) -> Size {
  draft.materials.find_where(material => material.name == name)
    else fail Mistake { message: "`{name}` needs a `color` line above this one" }
}

// The dose is read last, so that a line's first mistake is the one that's reported.
fn read_kind(
  material: Size,
  size: Str,
  shape_name: Str,
  read_dose: fn() -> Dose fails Mistake,
) -> Kind {
  if material == cement {
    fail Mistake { message: "chips can't be made of the cement" }
  }

  (low, high) = size.cut('-')
  smallest = read_chip_size(low) else fail misfit(size, chip_sizes)
  largest = read_chip_size(high else low) else fail misfit(size, chip_sizes)
  if smallest > largest { fail misfit(size, "written with the smaller size first") }

  shape = Shape.from_name(shape_name)
    else fail misfit(shape_name, "one of {Shape.all.map(each => each.name).join(", ")}")
  Kind { material, smallest, largest, shape, dose: read_dose() }
}

const chip_sizes: Str = "a size or a range from 0.5 to 100 mm, such as 6-9.5"

fn read_chip_size(word: Str) -> ChipSize? {
  ChipSize.of(try Millimeters.read(word.trim_suffix("mm")))
}

fn read_parts(word: Str) -> Dose {
  if Amount.read(word) is some(amount) and Parts.of(amount) is some(parts) { return :mixed(parts) }
  fail misfit(word, "from 0.01 to 1000000 parts, in hundredths")
}

fn read_rate(word: Str) -> Dose {
  if Amount.read(word) is some(amount) and Rate.of(amount) is some(rate) { return :sprinkled(rate) }
  fail misfit(word, "from 0.01 to 100 kg per square meter, in hundredths")
}

fn read_length(word: Str) -> Millimeters {
  Millimeters.read(word.trim_suffix("mm"))
    else fail misfit(word, "a number of millimeters, with at most two decimal places")
}

fn read_share(word: Str) -> Share {
  percent = Percent.read(word.trim_suffix("%"))
    else fail misfit(word, "a percentage, with at most two decimal places")
  Share.of(percent) else fail misfit(word, "from 0 to 100%")
}

fn read_color(word: Str) -> Color {
  color = colors.parse(word) else fail misfit(word, "a color, such as #b5482f or ivory")
  if color.alpha() != 255 { fail misfit(word, "an opaque color") }
  color
}
