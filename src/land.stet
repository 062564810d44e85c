// Divides the map among the villages, and finds which are neighbors.
//
// Each point belongs to the nearest village, if that's within `reach`, and two villages are
// neighbors if their land shares a wall. Without a reach, villages at the map's edge would be
// neighbors across any distance.
import graph
import parallel
import ./survey { Village }

const km_per_degree = 111.195

// Coordinates are rounded to about a centimeter, so that two sites are never too close to divide.
const steps_per_degree = 10_000_000.0

// Any share over a half lets two villages meet across the widest gap.
const reach_per_gap = 2.0 / 3.0

// A hop of more than this many times the median leads to a far-off site, and doesn't set the reach.
const most_hop_per_median = 10.0

// Where two villages' land meets only at a point, rounding can make it overlap by less than this
// share of the reach.
const rounding = 1e-9

// However far the reach is, a wall between sites that are a centimeter apart isn't such an overlap.
const most_rounding_km = 1e-8

// A reach that the user chose, in kilometers.
pub type Reach = F64 where 0.001 <= it <= 20_000.0, "must be a number from 0.001 to 20000"

// Kilometers east and north.
pub data Point { x: F64, y: F64 }

// A site, the villages that stand on it, and the outline of the land that's nearest to it. The
// outline stops at a square around the site, and not at the reach.
pub data Plot { site: Point, rows: List<Size>, outline: List<Corner> }

// `across` is the plot that's beyond the side from this corner to the next.
pub data Corner { point: Point, across: Size? }

// Two villages on the same site are neighbors with no wall.
pub data Border { a: Size, b: Size, km: F64, wall: (Point, Point)? } where a < b

// `plot_of` has the number of each row's plot.
pub data Land { reach: F64, plots: List<Plot>, plot_of: List<Size> }

fn Point.minus(self, other: Point) -> Point { Point { x: @x - other.x, y: @y - other.y } }
fn Point.dot(self, other: Point) -> F64 { @x * other.x + @y * other.y }
fn Point.distance_squared(self, other: Point) -> F64 { @minus(other).dot(@minus(other)) }
fn Point.distance(self, other: Point) -> F64 { @distance_squared(other).sqrt() }

fn Point.toward(self, other: Point, share: F64) -> Point {
  Point { x: @x + (other.x - @x) * share, y: @y + (other.y - @y) * share }
}

pub fn Land.new(villages: [Village], chosen_reach: Reach? = none) -> Land {
  require villages.size > 0

  claim if chosen_reach is some(km) { result.reach == km }

  var rows_at = Map<(Int, Int), List<Size>>()
  for row, village in villages {
    rows_at.get_or_insert((to_steps(village.latitude), to_steps(village.longitude)), []).push(row)
  }

  sites = project(rows_at.keys())
  rows = rows_at.values()
  reach: F64 = chosen_reach else default_reach(sites)
  plots = parallel.filled_by(sites.size, at => {
    Plot { site: sites[at], rows: rows[at], outline: outline_of(sites[at], sites, reach) }
  })

  var plot_of = List<Size>.filled(villages.size, 0)
  for number, plot in plots {
    for row in plot.rows { plot_of[row] = number }
  }

  Land { reach, plots, plot_of }
}

fn to_steps(text: Str) -> Int {
  degrees = text.to_float() else panic("a village's coordinates are numbers")
  (degrees * steps_per_degree).round().to_int() else panic("a village's coordinates are in range")
}

// Treats the region as flat, with a degree of longitude as long as it is at the mean latitude.
fn project(places: [(Int, Int)]) -> List<Point> {
  mean_latitude = F64(places.sum(place => place.0)) / F64(places.size) / steps_per_degree
  north_step = km_per_degree / steps_per_degree
  east_step = north_step * mean_latitude.to_radians().cos()
  (south, west) = places[0]
  places.map(place => Point {
    x: F64(place.1 - west) * east_step,
    y: F64(place.0 - south) * north_step,
  })
}

fn default_reach(sites: [Point]) -> F64 {
  if sites.size == 1 { return 1.0 }
  hops = connecting_hops(sites).sorted_by(hop => hop)
  median = hops[(hops.size - 1) / 2]

  // A hop that's right at the limit counts, however it was rounded.
  limit = most_hop_per_median * median * (1.0 + rounding)
  widest_gap = hops.last_where(hop => hop <= limit) else panic("the median is within the limit")
  reach_per_gap * widest_gap
}

// The lengths of the shortest hops that get from any site to any other, by Prim's algorithm.
fn connecting_hops(sites: [Point]) -> List<F64> {
  var waiting = sites[1..].map(site => (site, site.distance_squared(sites[0]))), hops = List<F64>()
  while waiting.find_min_by(each => each.1) is some(nearest) {
    (joined, gap) = waiting.swap_remove(nearest)
    hops.push(gap.sqrt())
    for edit each in waiting { each.1 = min(each.1, each.0.distance_squared(joined)) }
  }

  hops
}

// Starts with a square, and cuts off whatever is nearer to another site.
fn outline_of(site: Point, sites: [Point], reach: F64) -> List<Corner> {
  var outline = [(-reach, -reach), (reach, -reach), (reach, reach), (-reach, reach)].map(
    ((x, y)) => {
      Corner { point: Point { x: site.x + x, y: site.y + y }, across: none }
    }
  )

  for number, other in sites {
    if outline.any(corner => overshoot(corner.point, site, other) > 0.0) {
      outline = cut(outline, site, other, number)
    }
  }

  outline
}

// This is positive if the point is nearer to `other` than to `site`, and linear in the point.
fn overshoot(point: Point, site: Point, other: Point) -> F64 {
  point.minus(site.toward(other, 0.5)).dot(other.minus(site))
}

fn cut(outline: [Corner], site: Point, other: Point, other_plot: Size) -> List<Corner> {
  var kept = List<Corner>()
  for at, corner in outline {
    next = outline[(at + 1) % outline.size].point
    here = overshoot(corner.point, site, other)
    there = overshoot(next, site, other)
    if here <= 0.0 { kept.push(corner) }
    if (here <= 0.0) != (there <= 0.0) {
      point = corner.point.toward(next, here / (here - there))
      kept.push(Corner { point, across: if here <= 0.0 { other_plot } else { corner.across } })
    }
  }

  kept
}

// Lists each pair of neighbors once, in the order of their rows.
pub fn Land.borders(self) -> List<Border> {
  claim every border in result { border.km == 0.0 or border.km <= 2.0 * @reach }

  var borders = List<Border>()
  for number, plot in @plots {
    for at, b in plot.rows {
      for a in plot.rows[..at] { borders.push(Border { a, b, km: 0.0, wall: none }) }
    }

    for at, corner in plot.outline {
      across = corner.across else continue
      wall = (corner.point, plot.outline[(at + 1) % plot.outline.size].point)
      if across < number or not is_real_wall(wall.0, wall.1, plot.site, @reach) { continue }
      km = plot.site.distance(@plots[across].site)

      // A wall within reach implies this already, but only this holds whatever the rounding.
      if not km <= 2.0 * @reach { continue }
      for a in plot.rows {
        for b in @plots[across].rows {
          borders.push(Border { a: min(a, b), b: max(a, b), km, wall })
        }
      }
    }
  }

  borders.sort_by(border => (border.a, border.b))
  borders
}

// The rows of the villages that are on none of these borders, in the survey's order.
pub fn Land.isolated_rows(self, borders: [Border]) -> List<Size> {
  claim every row in 0..@plot_of.size {
    result.has(row) == every border in borders { border.a != row and border.b != row }
  }

  var has_neighbor = List.filled(@plot_of.size, false)
  for at, border in borders {
    invariant every row in 0..@plot_of.size {
      has_neighbor[row] == any earlier in borders[..at] { earlier.a == row or earlier.b == row }
    }

    has_neighbor[border.a] = true
    has_neighbor[border.b] = true
  }

  List<Size>.filled_by(@plot_of.size, row => row).filter(row => not has_neighbor[row])
}

// Counts the groups of villages that steps across these borders join. A village that's on none of
// them is in no group.
pub fn Land.group_count(self, borders: [Border]) -> Size {
  var joined = graph.UnionFind.new()
  for border in borders { _ = joined.union(border.a, border.b) }
  group_of = joined.labels(@plot_of.size)
  Set.of(borders.map(border => group_of[border.a])).size
}

fn is_real_wall(from: Point, to: Point, site: Point, reach: F64) -> Bool {
  slack = min(rounding * reach, most_rounding_km)
  if from.distance(to) <= slack { return false }
  share = site.minus(from).dot(to.minus(from)) / from.distance_squared(to)
  from.toward(to, share.clamp(0.0, 1.0)).distance(site) < reach - slack
}
