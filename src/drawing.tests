import ./samples { Sample, to_number }
import ./survey { Survey }

// Four villages in a line, with one form, both forms, the other form and no answer.
fn line_index() -> Index {
  given = survey.parse("""
    village,latitude,longitude,first,<second>
    A&B,47,8.0,a,x
    C,47,8.1,a|b,y
    D,47,8.2,b,y
    E,47,8.3,,x
    """) catch e {
    panic("{e.message}")
  }

  Index(given, [2, 0, 3, 1])
}

// Draws every boundary that has something to compare.
fn map_of(atlas: Index, question: Question?) -> Text {
  land = Land(atlas.villages)
  questions: List<Question> = if question is some(asked) { [asked] } else { atlas.questions }
  ranked = boundaries.rank(boundaries.measure(atlas, land.borders(), questions), 1)
  map(atlas, land, ranked, question)
}

test "a boundary is drawn only between neighbors that both answered, with no form in common" {
  atlas = line_index()
  expect map_of(atlas, atlas.questions[0]).count("<line") == 0
  expect map_of(atlas, atlas.questions[1]).count("<line") == 2
}

test "two patches with the same forms have no line between them" {
  given = survey.parse("village,latitude,longitude,q\nA,47,8,x\nB,47,8,y\nC,47,9,x\nD,47,9,y\n")
  atlas = Index(given, [0, 2, 1, 3])
  expect map_of(atlas, atlas.questions[0]).count("<line") == 0
}

test "a question's map has its forms, with stripes for two and gray for none" {
  atlas = line_index()
  drawn = map_of(atlas, atlas.questions[0])
  expect drawn.contains(">a (2)<") and drawn.contains(">b (2)<")
  expect drawn.count("<pattern") == 1 and drawn.count("#e6e4df") == 1
}

test "names can't break the markup" {
  atlas = line_index()
  drawn = map_of(atlas, atlas.questions[1])
  expect drawn.contains(">A&amp;B<") and drawn.contains(">&lt;second&gt;<")
}

test "any survey can be drawn" (sample: Sample) {
  atlas = Index(sample.survey(), samples.shuffled_rows(0, sample.villages))
  for drawn in [map_of(atlas, none), map_of(atlas, atlas.questions[0])] {
    expect not drawn.contains("NaN") and not drawn.contains("inf")
    expect drawn.count("<polygon") == Land(atlas.villages).plots.size
  }
}

// The tests below read a map back as a person would: they find a village by its name, and its forms
// by the legend.

// Returns what's between each `opening` and the next `closing`.
fn pieces(svg: Str, opening: Str, closing: Str) -> List<Text> {
  svg.split_text(opening).list()[1..].map(rest => copy rest.cut_text(closing).0)
}

fn attribute(element: Str, name: Str) -> Text { pieces(element, " {name}='", "'")[0] }

fn point_of(element: Str, x: Str, y: Str) -> Point {
  Point { x: to_number(attribute(element, x)), y: to_number(attribute(element, y)) }
}

fn pixels_between(a: Point, b: Point) -> F64 { (a.x - b.x).hypot(a.y - b.y) }

fn dot_of(svg: Str, village: Str) -> Point {
  dot = pieces(svg, "<circle", "\n").first_where(circle => {
    pieces(circle, "<title>", "</title>").any(names => names.split_text(", ").has(village))
  }) else panic("{village} has no dot")

  point_of(dot, "cx", "cy")
}

fn corners_of(polygon: Str) -> List<Point> {
  attribute(polygon, "points").words().map(pair => {
    (x, y) = pair.cut(',')
    Point { x: to_number(x), y: to_number(y else "") }
  })
}

// A point is inside an outline if a ray from it crosses an odd number of sides.
fn is_inside(point: Point, corners: [Point]) -> Bool {
  var crossings = 0
  for at, from in corners {
    to = corners[(at + 1) % corners.size]
    if (from.y > point.y) == (to.y > point.y) { continue }
    if point.x < from.x + (to.x - from.x) * (point.y - from.y) / (to.y - from.y) { crossings += 1 }
  }

  crossings % 2 == 1
}

fn polygon_under(svg: Str, village: Str) -> Text {
  dot = dot_of(svg, village)
  [polygon] = pieces(svg, "<polygon", "/>").filter(each => is_inside(dot, corners_of(each)))
    else panic("{village} isn't on exactly one polygon")
  polygon
}

// Returns the legend's forms for the colors under a village, in alphabetical order.
fn forms_shown(svg: Str, village: Str) -> List<Text> {
  fill = attribute(polygon_under(svg, village), "fill")
  if fill == "#e6e4df" { return [] }
  colors: List<Text> = if pieces(fill, "url(#", ")") is [id] {
    pieces(pieces(svg, "<pattern id='{id}'", "</pattern>")[0], " fill='", "'")
  } else {
    [fill]
  }

  colors
    .flat_map(each => pieces(svg, "height='16' fill='{each}'/><text", " ("))
    .map(label => copy (label.cut('>').1 else ""))
    .sorted()
}

// Returns the rows of the villages that have this one's coordinates.
fn rows_on_site(given: Survey, row: Size) -> List<Size> {
  own = given.villages[row]
  List<Size>.filled_by(given.villages.size, other => other).filter(other => {
    given.villages[other].latitude == own.latitude
      and given.villages[other].longitude == own.longitude
  })
}

test "each village has the color of its own forms" {
  atlas = line_index()
  drawn = map_of(atlas, atlas.questions[0])
  expect forms_shown(drawn, "A&amp;B") == ["a"] and forms_shown(drawn, "C") == ["a", "b"]
  expect forms_shown(drawn, "D") == ["b"] and forms_shown(drawn, "E") == []
}

test "a site has the colors of its villages' cells, whatever the chain" (
  sample: Sample,
  seed: u32,
) {
  given = sample.survey()
  atlas = Index(given, samples.shuffled_rows(seed, sample.villages))
  last = sample.questions - 1
  drawn = map_of(atlas, atlas.questions[last])
  for row, village in given.villages {
    cells = rows_on_site(given, row).map(other => samples.cell(given, other, last)).join("")
    expect forms_shown(drawn, village.name).join("")
      == ["a", "b", "c", "d"].filter(form => cells.contains(form)).join("")
  }
}

test "the map has north at the top and east at the right, at one scale" {
  // At 60°, a degree of longitude is half as long as one of latitude.
  given = survey.parse("village,latitude,longitude,q\nSW,59,8,a\nSE,59,12,a\nN,62,8,b\n")
  drawn = map_of(Index(given, [2, 0, 1]), none)

  // The reach is 2 of the 7 degrees that fill 1,000 pixels, and the map starts at 20, 60.
  expect dot_of(drawn, "N") == Point { x: 305.7, y: 345.7 }
  expect dot_of(drawn, "SW") == Point { x: 305.7, y: 774.3 }
  expect dot_of(drawn, "SE") == Point { x: 591.4, y: 774.3 }
  expect drawn.contains("viewBox=\"0 0 897 1080\"")
  expect pieces(pieces(drawn, "<clipPath", "</clipPath>")[0], "<circle ", "/>") == [
    "cx='305.7' cy='774.3' r='285.7'",
    "cx='591.4' cy='774.3' r='285.7'",
    "cx='305.7' cy='345.7' r='285.7'",
  ]
}

// Whether the line is a side of one village's polygon, and halfway between it and the other
// village. Coordinates are printed to a tenth of a pixel.
fn divides(svg: Str, line: Str, a: Str, b: Str) -> Bool {
  ends = [point_of(line, "x1", "y1"), point_of(line, "x2", "y2")]
  (first, second) = (dot_of(svg, a), dot_of(svg, b))
  ends[0] != ends[1]
    and ends.all(end => (pixels_between(end, first) - pixels_between(end, second)).abs() < 0.3)
    and [a, b].any(village => ends.all(end => corners_of(polygon_under(svg, village)).has(end)))
}

// Whether the two patches should have a line between them. Without a question, that's if any of
// their villages differ.
fn patches_differ(given: Survey, a: [Size], b: [Size], question: Int?) -> Bool {
  at = question else return a.any(first => b.any(second => {
    samples.plain_tally(samples.cells_of(given, first), samples.cells_of(given, second)).differed
      > 0
  }))

  first = a.map(row => samples.cell(given, row, at)).join("")
  second = b.map(row => samples.cell(given, row, at)).join("")
  samples.plain_tally([first], [second]).differed > 0
}

test "there's one line between each two neighboring patches that differ, and no other" (
  sample: Sample,
  seed: u32,
  is_overall: Bool,
) {
  given = sample.survey()
  atlas = Index(given, samples.shuffled_rows(seed, sample.villages))
  question: Int? = if is_overall { none } else { sample.questions - 1 }
  drawn = if question is some(at) {
    map_of(atlas, atlas.questions[at])
  } else {
    map_of(atlas, none)
  }

  var lines = pieces(drawn, "<line", "/>")
  for border in Land(given.villages).borders() {
    // A patch's first village stands for it.
    (a, b) = (rows_on_site(given, border.a), rows_on_site(given, border.b))
    if a[0] != border.a or b[0] != border.b { continue }
    if not patches_differ(given, a, b, question) { continue }
    at = lines.find_where(line => divides(drawn, line, "v{border.a}", "v{border.b}"))
      else panic("there's no line between v{border.a} and v{border.b}")
    lines.remove(at)
  }

  expect lines == []
}

test "a wall that several villages share is as heavy as the pair that differs most" {
  given = survey.parse("""
    village,latitude,longitude,q,r
    A,47,8,x,x
    B,47,8,x,y
    C,47,9,y,x
    D,47,10,y,y
    """)
  drawn = map_of(Index(given, [3, 1, 0, 2]), none)
  [light, heavy] = pieces(drawn, "<line", "/>") else panic("expected two lines")
  expect divides(drawn, light, "C", "D") and attribute(light, "stroke-width") == "1.50"
  expect divides(drawn, heavy, "B", "C") and attribute(heavy, "stroke-width") == "6.00"
}

test "the heavy line is the one between the villages that differ most" {
  drawn = map_of(line_index(), none)
  [light, heavy] = pieces(drawn, "<line", "/>") else panic("expected two lines")
  expect divides(drawn, light, "A&amp;B", "C") and attribute(light, "stroke-width") == "1.50"
  expect divides(drawn, heavy, "D", "E") and attribute(heavy, "stroke-width") == "6.00"
}

test "up to 100 villages have their names printed, and all have tooltips" {
  count = each(100, 101)
  drawn = map_of(Index(samples.random_survey(1, count, 1), samples.shuffled_rows(1, count)), none)
  tooltips = pieces(drawn, "<title>", "</title>")
  expect tooltips.sum(names => names.count("v")) == count
  expect pieces(drawn, "text-anchor='middle'>", "</text>")
    == if count == 100 { tooltips } else { [] }
}

test "a name is printed at its village's dot, and the land is cut off at the reach" {
  drawn = map_of(line_index(), none)
  for village in ["A&amp;B", "C", "D", "E"] {
    [label] = pieces(drawn, "<text", "</text>").filter(text => text.ends_with(">{village}"))
      else panic("{village} doesn't have one label")
    expect point_of(label, "x", "y") == dot_of(drawn, village)
  }

  [clipped] = pieces(drawn, "<g clip-path=\"url(#land)\">", "\n</g>\n</g>") else panic("no clip")
  expect clipped.count("<polygon") == 4 and clipped.count("<line") == 2
}

test "a village's stripes lie side by side, and fill their pattern" {
  atlas = line_index()
  pattern = pieces(map_of(atlas, atlas.questions[0]), "<pattern", "</pattern>")[0]
  expect attribute(pattern, "width") == "10"
  expect pieces(pattern, "<rect ", " height") == ["x='0' width='5'", "x='5' width='5'"]
}

test "a long legend fits beside the map, with a line and a color for each form" {
  var text = "village,latitude,longitude,q"
  for row in 0..60 { text.add("\nv{row},47,{row},form{row}") }
  atlas = Index(survey.parse(text), samples.shuffled_rows(1, 60))
  drawn = map_of(atlas, atlas.questions[0])
  for row in 0..60 { expect forms_shown(drawn, "v{row}") == ["form{row}"] }

  [width, height] = pieces(drawn, "viewBox=\"0 0 ", "\"")[0].words().map(word => to_number(word))
    else panic("a size has two numbers")
  swatches = pieces(drawn, "<rect x=", "/>").map(rect => point_of(" x={rect}", "x", "y"))
  expect swatches.size == 60
  for at, swatch in swatches {
    expect 1020.0 <= swatch.x <= width - 200.0 and swatch.y + 16.0 <= height
    expect at == 0 or swatch.y >= swatches[at - 1].y + 16.0
  }
}

test "one very sharp boundary doesn't wash out the others" {
  // Twelve villages in a line. Each border has one disagreement in four, except for the last, which
  // has four, and the one before it, which has two.
  var text = "village,latitude,longitude,q0,q1,q2,q3"
  for row in 0..10 { text.add("\nv{row},47,{row},own{row},a,a,a") }
  text.add("\nv10,47,10,b,b,a,a\nv11,47,11,c,c,c,c")
  drawn = map_of(Index(survey.parse(text), samples.shuffled_rows(1, 12)), none)
  expect pieces(drawn, "stroke-width=", "/>")
    == List<Text>.filled(9, "'1.50' stroke-opacity='0.47'")
      + List<Text>.filled(2, "'6.00' stroke-opacity='1.00'")
}

// Returns the number in an attribute, whichever quotes it has, or `default` if it's missing.
fn numeric_attribute(element: Str, name: Str, default: F64 = 0.0) -> F64 {
  tag = element.replace("\"", "'")
  if tag.contains(" {name}='") { to_number(attribute(tag, name)) } else { default }
}

fn page_width(svg: Str) -> F64 { to_number(pieces(svg, "viewBox=\"0 0 ", " ")[0]) }

// Returns where a `<text>` element starts and ends. In DejaVu Sans, which is a wide font, a letter
// takes about 0.6 of the font's size.
fn extent_of(element: Str) -> (F64, F64) {
  (tag, some(text)) = element.cut('>') else panic("{element} has no text")
  width = 0.6 * numeric_attribute(tag, "font-size", 13.0) * F64(text.char_count())
  x = numeric_attribute(tag, "x") + numeric_attribute(tag, "dx")
  if tag.contains("middle") { (x - width / 2.0, x + width / 2.0) } else { (x, x + width) }
}

test "a form that's a whole sentence isn't cut off in the legend" {
  given = survey.parse("""
    village,latitude,longitude,q
    A,47,8,Ich ha z wenig Münz für es Billett z löse
    B,47,9,Ich ha z wenig Münz für es Billett löse
    """)
  atlas = Index(given, [0, 1])
  drawn = map_of(atlas, atlas.questions[0])
  entries = pieces(drawn, "<text", "</text>").filter(text => text.contains("Billett"))
  expect entries.size == 2
  for entry in entries { expect extent_of(entry).1 <= page_width(drawn) }
}

type Letters = Int where 0 <= it <= 150

test "all of a map's text is on the page, and no name is under the legend" (
  sample: Sample,
  in_names: Letters,
  in_question: Letters,
  in_form: Letters,
) {
  var text = "village,latitude,longitude,q{"ö".repeat(in_question)}"
  for row, village in sample.survey().villages {
    text.add("\n{village.name}{"ü".repeat(in_names)},{village.latitude},{village.longitude},")
    text.add(if row == sample.villages - 1 { "ä".repeat(in_form) } else { "a" })
  }

  atlas = Index(survey.parse(text), samples.shuffled_rows(0, sample.villages))
  for drawn in [map_of(atlas, none), map_of(atlas, atlas.questions[0])] {
    swatches = pieces(drawn, "<rect x=", "/>").filter(rect => rect.contains("height='16'"))
    for element in pieces(drawn, "<text", "</text>") {
      (start, end) = extent_of(element)
      expect 0.0 <= start and end <= page_width(drawn)
      if element.contains("middle") {
        expect swatches.all(rect => end <= numeric_attribute(" x={rect}", "x"))
      }
    }
  }
}
