const least = "cement ivory\ncolor rust #b5482f\nchips rust 6-9.5 chunk 3\n"

test "every setting is read" {
  text = """
    #A comment
    cement #eee  # and another
    color rust #b5482f

    color coal black
    chips coal 2mm flake 0.5
    sprinkle coal 8-10mm pebble 1.25
    chips rust 6-9.5mm shard 3
    fill 42.5%
    thickness 12
    tile 150mm
    pixels 300
    depths 3 0 1.25 3
    look cement 60%
    look coal 5
    seed -7
    """

  expect parse(text) == Recipe {
    materials: [
      Material { name: "cement", color: colors.rgb(0xee, 0xee, 0xee) },
      Material { name: "rust", color: colors.rgb(0xb5, 0x48, 0x2f) },
      Material { name: "coal", color: colors.rgb(0, 0, 0) },
    ],
    kinds: [
      Kind { material: 2, smallest: 2, largest: 2, shape: :flake, dose: :mixed(0.5) },
      Kind { material: 2, smallest: 8, largest: 10, shape: :pebble, dose: :sprinkled(1.25) },
      Kind { material: 1, smallest: 6, largest: 9.5, shape: :shard, dose: :mixed(3) },
    ],
    fill: 42.5,
    thickness: 12,
    tile: 150,
    pixels: 300,
    depths: [0, 1.25, 3],
    look: [Target { material: 0, share: 60 }, Target { material: 2, share: 5 }],
    seed: -7,
  }
}

test "a setting that's left out has the value that README.md gives" {
  expect parse(least) == parse(least + "fill 50\ntile 200\npixels 1000\nseed 1")
}

test "the usual thickness follows the chips, and the usual depths follow the thickness" {
  expect parse(least).thickness == 19 and parse(least).depths == [0.5, 1, 2, 3, 4, 6]
  expect parse(least.replace("6-9.5", "1")).thickness == 10
  expect parse(least + "sprinkle rust 8-12 flake 1").thickness == 24
  expect parse(least + "thickness 3").depths == [0.5, 1, 2]
}

test "a file from Windows is read too" {
  expect parse("\u{feff}" + least.replace("\n", "\r\n")) == parse(least)
}

fn complaint(text: Str) -> Text {
  _ = parse(text) catch e {
    return if e.line is some(line) { "{line}: {e.message}" } else { e.message }
  }

  "accepted"
}

test "a mistake on a line is reported with its number" {
  (line, message) = each(
    ("grout red", "`grout` isn't a setting"),
    ("cement gray", "`cement` is given twice"),
    ("color cement gray", "the name `cement` is already in use"),
    ("color rust gray", "the name `rust` is already in use"),
    ("color a\u{1b}b gray", "`a\u{1b}b` has to be a name that can be printed"),
    ("color a\u{ffff} gray", "`a\u{ffff}` has to be a name that can be printed"),
    ("color jade #12", "`#12` has to be a color"),
    ("color jade transparent", "`transparent` has to be an opaque color"),
    ("chips jade 3 chunk 1", "`jade` needs a `color` line above this one"),
    ("chips cement 3 chunk 1", "chips can't be made of the cement"),
    ("chips rust 3 chunk", "write this line as `chips NAME SIZE SHAPE PARTS`"),
    ("chips rust 9-6 chunk 1", "`9-6` has to be written with the smaller size first"),
    ("chips rust 0.49 chunk 1", "`0.49` has to be a size or a range"),
    ("chips rust 3-100.01 chunk 1", "`3-100.01` has to be a size or a range"),
    ("chips rust -3 chunk 1", "`-3` has to be a size or a range"),
    ("chips rust 3 star 1", "`star` has to be one of chunk, block, flake, shard, pebble"),
    ("chips rust 3 chunk 0", "`0` has to be from 0.01 to 1000000 parts"),
    ("sprinkle jade 3 chunk 1", "`jade` needs a `color` line above this one"),
    ("sprinkle cement 3 chunk 1", "chips can't be made of the cement"),
    ("sprinkle rust 3 chunk", "write this line as `sprinkle NAME SIZE SHAPE RATE`"),
    ("sprinkle rust 9-6 chunk 0", "`9-6` has to be written with the smaller size first"),
    ("sprinkle rust 3 star 1", "`star` has to be one of chunk, block, flake, shard, pebble"),
    ("sprinkle rust 3 chunk 0", "`0` has to be from 0.01 to 100 kg per square meter"),
    ("sprinkle rust 3 chunk 100.01", "`100.01` has to be from 0.01 to 100 kg per square meter"),
    ("sprinkle rust 3 chunk 1.005", "`1.005` has to be from 0.01 to 100 kg per square meter"),
    ("fill 100.01", "`100.01` has to be from 0 to 100%"),
    ("thickness 0", "`0` has to be from 1 to 500 mm"),
    ("tile 2000.01", "`2000.01` has to be from 1 to 2000 mm"),
    ("pixels 0", "`0` has to be from 1 to 10000"),
    ("depths", "write this line as `depths MM...`"),
    ("depths 1 -1", "`-1` has to be from 0 to 500 mm"),
    ("depths 1.005", "`1.005` has to be a number of millimeters"),
    ("seed soon", "`soon` has to be a whole number"),
  )

  expect complaint(least + line).starts_with("4: {message}")
}

test "lines that don't go together are refused" {
  expect complaint("") == "the recipe needs a line `cement COLOR`"
  expect complaint("cement gray") == "the recipe needs a line `chips NAME SIZE SHAPE PARTS`"
  expect complaint(least.replace("chips", "sprinkle")) == complaint("cement gray")
  expect complaint(least + "depths 19") == "grinding 19 mm would go through a slab of 19 mm"
  expect complaint(least + "look rust 5\nlook rust 6")
    == "5: the look already has a share for `rust`"
  expect complaint(least + "look rust 50\nlook cement 50") == "accepted"
  expect complaint(least + "look rust 50\nlook cement 50.01")
    == "the look's shares add up to more than 100%"
}

test "rates that together would fill the slab are refused" {
  half = least + "thickness 10\nsprinkle rust 5 chunk 13.5\n"
  expect complaint(half + "sprinkle rust 3 flake {each("0.01", "13.49")}") == "accepted"
  expect complaint(half + "sprinkle rust 3 flake {each("13.5", "100")}")
    == "the `sprinkle` rates would fill the whole slab of 10 mm"

  // These chips make the slab 40 mm thick.
  expect complaint(least + "sprinkle rust 20 chunk 100") == "accepted"
}

const unused_colors = least + "color jade green\ncolor coal black\n"

test "a look that asks for colors with no chips is refused, by the first one's name" {
  (lines, name) = each(
    ("look jade 0.01", "jade"),
    ("look coal 5\nlook jade 50", "coal"),
    ("look jade 5\nlook coal 50", "jade"),
    ("look jade 0\nlook rust 5\nlook coal 5", "coal"),
    ("look jade 5\nlook coal 5\nchips jade 3 chunk 1", "coal"),
    ("look jade 5\nfill 0", "jade"),
  )

  expect complaint(unused_colors + lines)
    == "the look asks for `{name}`, but no `chips` line uses that color"
}

test "a look may ask for the cement, for none of a color, or for one that's mixed or sprinkled" {
  lines = each(
    "look cement 100",
    "look jade 0",
    "chips jade 3 chunk 1\nlook jade 20",
    "look jade 20\nchips jade 3 chunk 1",
    "look jade 20\nsprinkle jade 3 chunk 1",
    "look rust 20\nfill 0",
  )

  expect complaint(unused_colors + lines) == "accepted"
}

test "no line makes it panic" (setting: Setting, words: List<Text>, number: Int) {
  _ = complaint("{least}{setting.name} {words.join(" ")}")
  _ = complaint("{least}{setting.name} {number}")
  _ = complaint("{least}chips rust {number} chunk {number}")
  _ = complaint("{least}sprinkle rust 5 chunk {number}")
}
