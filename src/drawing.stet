// Draws the boundaries as an SVG map.
import markup
import printf
import unicode
import ./boundaries { Boundary }
import ./index { Index, Question }
import ./land { Land, Plot, Point }
import ./usage { Usage }

// These are in pixels.
const map_size = 1000.0
const margin = 20.0
const heading_height = 60.0
const title_size = 20.0
const text_size = 13.0
const least_legend_width = 240.0
const legend_indent = 22.0
const legend_step = 22.0
const stripe_width = 5

// With more villages than this, their names would cover the map, so they're only tooltips.
const max_labels = 100

// The viewer chooses the font, so this is an estimate that leaves room for a wide one.
fn text_width(text: Str, size: F64 = text_size) -> F64 {
  0.7 * size * F64(unicode.display_width(text))
}

// Converts kilometers to pixels. The width and height are those of the land and its labels.
type Frame { west: F64, north: F64, scale: F64, width: F64, height: F64 }

fn Frame.new(atlas: Index, land: Land) -> Frame {
  var low = land.plots[0].site, high = low
  for plot in land.plots {
    low = Point { x: min(low.x, plot.site.x), y: min(low.y, plot.site.y) }
    high = Point { x: max(high.x, plot.site.x), y: max(high.y, plot.site.y) }
  }

  width = high.x - low.x + 2.0 * land.reach
  height = high.y - low.y + 2.0 * land.reach
  scale = map_size / max(width, height)

  var west = low.x - land.reach, east = high.x + land.reach
  if has_labels(atlas) {
    for plot in land.plots {
      half_label = text_width(names_on(atlas, plot)) / 2.0 / scale
      west = min(west, plot.site.x - half_label)
      east = max(east, plot.site.x + half_label)
    }
  }

  Frame {
    west,
    north: high.y + land.reach,
    scale,
    width: (east - west) * scale,
    height: height * scale,
  }
}

fn Frame.x(self, point: Point) -> Text { ((point.x - @west) * @scale + margin).to_fixed(1) }

fn Frame.y(self, point: Point) -> Text {
  ((@north - point.y) * @scale + heading_height).to_fixed(1)
}

// Draws these boundaries, which have the sharpest first. With the question that they were measured
// on, it colors each village by its forms.
pub fn map(atlas: Index, land: Land, ranked: [Boundary], question: Question?) -> Text {
  frame = Frame(atlas, land)
  var title = "Where neighboring villages differ", usages = List<Usage>()
  var note = "The heavier the line, the more of their answers differ."
  if question is some(asked) {
    title = printf.replace_control_chars(asked.name)
    note =
      "Lines divide neighbors with no form in common. Stripes are several forms, and gray is none."
    usages = usage.of_question(atlas, asked)
  }

  forms = forms_by_plot(atlas, land, usages)
  width = max(frame.width, 0.7 * map_size) + 2.0 * margin
  full_width = max(width + legend_width(usages), text_width(title, title_size) + 2.0 * margin)
  height = heading_height + max(frame.height, legend_step * F64(usages.size)) + margin
  page: Html = """
    <svg xmlns="http://www.w3.org/2000/svg" viewBox="0 0 {full_width.to_fixed(0)} {height.to_fixed(0)}" font-family="sans-serif" font-size="{text_size}">
    <rect width="100%" height="100%" fill="white"/>
    <text x="{margin}" y="28" font-size="{title_size}">{title}</text>
    <text x="{margin}" y="48" fill="#555">{note}</text>
    <clipPath id="land">{reaches(land, frame)}</clipPath>
    <g clip-path="url(#land)">
    <g stroke="white">{plots(land, frame, forms)}</g>
    <g stroke="#6b0f1a" stroke-linecap="round">{walls(dividing(ranked, land, forms), land, frame)}</g>
    </g>
    {villages(atlas, land, frame)}{legend(usages, width)}</svg>

    """
  page.xml()
}

// Returns the places in `usages` of the forms that each plot's villages use.
fn forms_by_plot(atlas: Index, land: Land, usages: [Usage]) -> List<Set<Size>> {
  var forms = List.filled(land.plots.size, Set<Size>())
  for number, used in usages {
    for stretch in used.stretches {
      for row in atlas.chain[stretch.start..stretch.end] { forms[land.plot_of[row]].add(number) }
    }
  }

  forms
}

// Steps of the golden angle keep the hues of the commonest forms far apart.
fn color(form: Size) -> Text {
  "hsl({(205 + form * 137) % 360}, 65%, {[76, 66, 84][form / 5 % 3]}%)"
}

fn reaches(land: Land, frame: Frame) -> List<Html> {
  radius = (land.reach * frame.scale).to_fixed(1)
  var circles = List<Html>()
  for plot in land.plots {
    circles.push("<circle cx='{frame.x(plot.site)}' cy='{frame.y(plot.site)}' r='{radius}'/>\n")
  }

  circles
}

fn plots(land: Land, frame: Frame, forms_of: [Set<Size>]) -> List<Html> {
  var shapes = List<Html>()
  for number, plot in land.plots {
    forms = forms_of[number].keys()
    points = plot.outline.map(corner => "{frame.x(corner.point)},{frame.y(corner.point)}").join(" ")
    if forms.size > 1 {
      shapes.push(stripes(number, forms))
      shapes.push("<polygon points='{points}' fill='url(#stripes{number})'/>\n")
    } else {
      fill = if forms is [form] { color(form) } else { "#e6e4df" }
      shapes.push("<polygon points='{points}' fill='{fill}'/>\n")
    }
  }

  shapes
}

fn stripes(plot: Size, forms: [Size]) -> Html {
  var bands = List<Html>()
  for at, form in forms {
    bands.push(
      "<rect x='{at * stripe_width}' width='{stripe_width}' height='9' fill='{color(form)}'/>"
    )
  }

  "<pattern id='stripes{plot}' width='{forms.size * stripe_width}' height='9' stroke='none' patternUnits='userSpaceOnUse' patternTransform='rotate(45)'>{bands}</pattern>\n"
}

// Returns a boundary for each wall that gets a line, sharpest first. Where villages share a site,
// the pair that differs most stands for the wall, and there's no line if the plots show a form in
// common.
fn dividing(ranked: [Boundary], land: Land, forms_of: [Set<Size>]) -> List<Boundary> {
  var seen = Set<(Size, Size)>(), kept = List<Boundary>()
  for each in ranked {
    if each.tally.differed == 0 or each.border.wall is none { continue }
    (a, b) = (land.plot_of[each.border.a], land.plot_of[each.border.b])
    is_sharpest = seen.add((min(a, b), max(a, b)))
    if is_sharpest and not forms_of[a].has_any(forms_of[b]) { kept.push(each) }
  }

  kept
}

// The sharpest tenth of the walls get full weight, so that one freak can't wash out the rest.
// Nearly all neighbors differ a little, so below that a wall's weight falls with the square of its
// share.
fn walls(ranked: [Boundary], land: Land, frame: Frame) -> List<Html> {
  heaviest = (60.0 / F64(land.plots.size).sqrt()).clamp(3.0, 6.0)
  var lines = List<Html>()
  for each in reverse ranked {
    (from, to) = each.border.wall else panic("a boundary that divides has a wall")
    weight = min(share(each) / share(ranked[ranked.size / 10]), 1.0).powi(2)
    lines.push(
      "<line x1='{frame.x(from)}' y1='{frame.y(from)}' x2='{frame.x(to)}' y2='{frame.y(to)}' stroke-width='{(heaviest * weight).to_fixed(2)}' stroke-opacity='{(0.3 + 0.7 * weight).to_fixed(2)}'/>\n"
    )
  }

  lines
}

fn share(boundary: Boundary) -> F64 {
  F64(boundary.tally.differed) / F64(boundary.tally.compared())
}

fn has_labels(atlas: Index) -> Bool { atlas.villages.size <= max_labels }

fn names_on(atlas: Index, plot: Plot) -> Text {
  printf.replace_control_chars(plot.rows.map(row => atlas.villages[row].name).join(", "))
}

fn villages(atlas: Index, land: Land, frame: Frame) -> List<Html> {
  var marks = List<Html>()
  for plot in land.plots {
    names = names_on(atlas, plot)
    (x, y) = (frame.x(plot.site), frame.y(plot.site))
    marks.push("<circle cx='{x}' cy='{y}' r='2' fill='#333'><title>{names}</title></circle>\n")
    if has_labels(atlas) {
      marks.push("<text x='{x}' y='{y}' dy='-6' text-anchor='middle'>{names}</text>\n")
    }
  }

  marks
}

fn legend_label(used: Usage) -> Text {
  "{printf.replace_control_chars(used.form)} ({used.village_count()})"
}

fn legend_width(usages: [Usage]) -> F64 {
  widest = usages.map(used => text_width(legend_label(used))).max() else return 0.0
  max(legend_indent + widest + margin, least_legend_width)
}

fn legend(usages: [Usage], left: F64) -> List<Html> {
  var entries = List<Html>()
  for number, used in usages {
    (x, y) = (left.to_fixed(0), heading_height + legend_step * F64(number))
    entries.push("<rect x='{x}' y='{y}' width='16' height='16' fill='{color(number)}'/>")
    entries.push("<text x='{x}' y='{y}' dx='{legend_indent}' dy='13'>{legend_label(used)}</text>\n")
  }

  entries
}
