// Reads the program's pictures back, as a viewer would. It shares no code with what draws them.
import colors { Color }
import ./helpers { is_shade_of, read_color }

// Reads a square PPM's pixels, a row at a time from the top left.
pub fn read_ppm(picture: [u8], side: Int) -> List<Color> {
  bytes = picture.strip_prefix("P6\n{side} {side}\n255\n") else panic("the header is wrong")
  expect bytes.size == 3 * side * side
  bytes.chunks(3).map(pixel => colors.rgb(pixel[0], pixel[1], pixel[2]))
}

// An SVG tag, and the text that follows it. A closing tag's name starts with a slash.
pub data Tag { name: Text, attributes: Map<Text, Text>, text: Text }

pub fn Tag.get(self, attribute: Str) -> Text {
  @attributes.get(attribute) else panic("an attribute is missing")
}

// As in SVG, a coordinate that's left out is 0.
pub fn Tag.number(self, attribute: Str) -> F64 {
  if @attributes.has(attribute) { numbers(@get(attribute))[0] } else { 0.0 }
}

pub fn Tag.box(self) -> List<F64> { ["x", "y", "width", "height"].map(name => @number(name)) }

pub fn numbers(text: Str) -> List<F64> {
  text.replace(",", " ").words().map(word => word.to_float() else panic("that isn't a number"))
}

// Also expects that every tag is closed, in the right order.
pub fn read_tags(svg: Str) -> List<Tag> {
  var tags = List<Tag>(), open = List<Text>()
  for piece in svg.split('<').list()[1..] {
    (inside, some(text)) = piece.cut('>') else panic("a tag doesn't end")
    (name, rest) = inside.cut(' ')
    var attributes = Map<Text, Text>()
    for pair in (rest else "").split('"').list().chunks(2) {
      if pair is [key, value] { attributes[key.trim().trim_suffix("=")] = value }
    }

    if name.strip_prefix("/") is some(closed) {
      expect open.pop() == closed
    } else if not inside.ends_with("/") {
      open.push(name)
    }

    tags.push(Tag { name, attributes, text: text.trim() })
  }

  expect open.is_empty()
  tags
}

// One depth of a sheet. `floor` is its inner picture, which has `shapes`.
pub data Panel { group: Tag, floor: Tag, shapes: List<Tag>, caption: List<Tag> }

pub fn read_panels(svg: Str) -> List<Panel> {
  tags = read_tags(svg)
  var panels = List<Panel>()
  for start, group in tags {
    if group.name != "g" { continue }
    rest = tags[start + 1..]
    floor_end = rest.find_where(tag => tag.name == "/svg") else panic("a panel has no floor")
    end = rest.find_where(tag => tag.name == "/g") else panic("a panel doesn't end")
    panels.push(Panel {
      group,
      floor: rest[0],
      shapes: rest[1..floor_end],
      caption: rest[floor_end + 1..end],
    })
  }

  panels
}

// Whether the floor matches a PPM at every pixel, apart from the PPM's grain.
pub fn Panel.looks_like(self, picture: [u8], side: Int) -> Bool {
  seen = @sample(side)
  for pixel, color in read_ppm(picture, side) {
    if not seen[pixel].any(drawn => is_shade_of(color, drawn, 5)) { return false }
  }

  true
}

// Divides the floor into pixels, and returns the colors that may show in the middle of each. That's
// just one, unless it's right at an edge, since corners are rounded to whole units.
pub fn Panel.sample(self, pixels: Int) -> List<List<Color>> {
  view = numbers(@floor.get("viewBox"))
  expect @shapes[0].name == "rect" and @shapes[0].box() == view
  var seen = List.filled(pixels * pixels, List.filled(1, read_color(@shapes[0].get("fill"))))

  (xs, ys) = (middles_of(view[0], view[2], pixels), middles_of(view[1], view[3], pixels))
  for shape in @shapes[1..] {
    expect shape.name == "polygon"
    corners = numbers(shape.get("points")).chunks(2).map(pair => (pair[0], pair[1]))
    fill = read_color(shape.get("fill"))
    columns = within_reach(xs, corners.map(corner => corner.0))
    for row in within_reach(ys, corners.map(corner => corner.1)) {
      for column in columns {
        match locate(xs[column], ys[row], corners) {
          :inside => seen[row * pixels + column] = [fill]
          :at_edge => seen[row * pixels + column].push(fill)
          :outside => {}
        }
      }
    }
  }

  seen
}

// These are rounded down to whole units, as the slab has no points between those.
fn middles_of(start: F64, length: F64, pixels: Int) -> List<F64> {
  List.filled_by(pixels, step => start + ((F64(step) + 0.5) * length / F64(pixels)).floor())
}

// Returns the position of each middle that's among the corners, or within a unit of them.
fn within_reach(middles: [F64], corners: [F64]) -> List<Int> {
  List.filled_by(middles.size, index => Int(index)).filter(index => {
    corners.any(corner => corner <= middles[index] + 1.0)
      and corners.any(corner => corner >= middles[index] - 1.0)
  })
}

// Rounding moves a corner by at most half of a unit's diagonal.
const edge_slack = 0.71

type Location = inside | at_edge | outside

// A point is inside if a ray from it crosses an odd number of edges.
fn locate(x: F64, y: F64, corners: [(F64, F64)]) -> Location {
  var crossings = 0
  for index, (from_x, from_y) in corners {
    (to_x, to_y) = corners[(index + 1) % corners.size]
    (run, rise) = (to_x - from_x, to_y - from_y)
    if run == 0.0 and rise == 0.0 { continue }

    along = (((x - from_x) * run + (y - from_y) * rise) / (run * run + rise * rise)).clamp(0.0, 1.0)
    if (from_x + along * run - x).hypot(from_y + along * rise - y) < edge_slack { return :at_edge }
    if (from_y > y) != (to_y > y) and x < from_x + (y - from_y) * run / rise { crossings += 1 }
  }

  if crossings % 2 == 1 { :inside } else { :outside }
}
