import random
import ./samples { Sample, to_number }

fn villages_at(places: [(F64, F64)]) -> List<Village> {
  places.map(((north, east)) => Village { name: "v", latitude: "{north}", longitude: "{east}" })
}

fn neighbors_among(places: [(F64, F64)]) -> List<(Size, Size)> {
  Land(villages_at(places)).borders().map(border => (border.a, border.b))
}

test "villages that meet only at a corner aren't neighbors" {
  expect neighbors_among([(47.0, 8.0), (47.0, 8.1), (47.1, 8.0), (47.1, 8.1)])
    == [(0, 1), (0, 2), (1, 3), (2, 3)]
}

test "villages aren't neighbors across one that's between them" {
  expect neighbors_among([(47.0, 8.0), (47.0, 8.2), (47.0, 8.1)]) == [(0, 2), (1, 2)]

  // The outer two would meet far to the south, if their land had no limit.
  expect neighbors_among([(47.0, 8.0), (47.0, 8.2), (47.001, 8.1)]) == [(0, 2), (1, 2)]
}

test "villages on one site are neighbors, and share the site's other neighbors" {
  expect neighbors_among([(47.0, 8.0), (46.0, 9.0), (47.0, 8.0)]) == [(0, 1), (0, 2), (1, 2)]
  expect neighbors_among([(1e-200, 0.0), (0.0, 0.0)]) == [(0, 1)]
  expect neighbors_among([(47.0, 8.0)]) == []
}

test "a pole is a site like any other" {
  expect neighbors_among([(90.0, -180.0), (90.0, 180.0)]) == [(0, 1)]
}

test "a border knows how far apart its villages are" {
  bern = Village { name: "Bern", latitude: "46.948", longitude: "7.447" }
  zurich = Village { name: "Zürich", latitude: "47.377", longitude: "8.542" }
  expect 95.0 < Land([bern, zurich]).borders()[0].km < 96.0
}

test "land reaches two thirds of the longest hop that connects the villages" {
  // The hops are 0.3°, and the outer two villages' land would meet 0.15° / cos(angle) from each.
  // That's 0.196° if the angle is 40°, and 0.202° if it's 42°.
  for (angle, expected) in [(40.0, 3), (42.0, 2)] {
    (north, east) = (0.3 * angle.to_radians().cos(), 0.3 * angle.to_radians().sin())
    expect neighbors_among([(north, 0.0), (0.0, -east), (0.0, east)]).size == expected
  }
}

// Whether the last of some villages in a line has a neighbor. The hops are in tenths of a degree.
fn is_last_reached(start: F64, hops: [F64]) -> Bool {
  places = List.filled_by(hops.size + 1, at => (47.0, start + hops[..at].sum() / 10.0))
  neighbors_among(places).any(pair => pair.1 == hops.size)
}

test "a hop counts for the reach if it's at most ten times the median" {
  start = F64(each(0..40)) * 0.7
  expect is_last_reached(start, [1.0, 10.0]) and not is_last_reached(start, [1.0, 10.000001])
  expect is_last_reached(start, [1.0, 3.0, 30.0]) and not is_last_reached(start, [1.0, 3.0, 31.0])

  // Of an even number, the median is the shorter of the middle two.
  expect is_last_reached(start, [3.0, 1.0, 7.0, 30.0])
  expect not is_last_reached(start, [3.0, 1.0, 7.0, 31.0])

  // Villages on one site have no hop between them.
  expect is_last_reached(start, [0.0, 0.0, 0.0, 1.0, 10.0])
}

test "villages whose reaches only touch aren't neighbors" {
  // The longest hop is 0.3° of longitude, and the seventh and ninth villages are 0.4° apart.
  places = [
    (46.4, 8.0),
    (46.0, 8.5),
    (46.0, 8.2),
    (46.2, 8.0),
    (46.4, 8.3),
    (46.0, 8.0),
    (46.2, 8.1),
    (46.0, 8.4),
    (46.2, 8.5),
  ]

  expect not neighbors_among(places).has((6, 8))
}

test "on a grid of any spacing, each village has the four around it, even with one far away" {
  step = each(1e-7, 1e-4, 0.1, 5.0)
  var places = List<(F64, F64)>(), expected = List<(Size, Size)>()
  for at in 0..36 {
    places.push((47.0 + step * F64(at / 6), 8.0 + step * F64(at % 6)))
    if at % 6 < 5 { expected.push((at, at + 1)) }
    if at / 6 < 5 { expected.push((at, at + 6)) }
  }

  far = [(-47.0, -170.0)]
  expect neighbors_among(places) == expected and neighbors_among(places + far) == expected
  expect neighbors_among(far + places).map(((a, b)) => (Size(a - 1), Size(b - 1))) == expected
}

type Strays = Int where 1 <= it <= 3

test "far-off villages have no neighbors, and don't change anyone else's" (
  sample: Sample,
  strays: Strays,
  seed: u32,
) {
  // The sites mirror each other about 46°, so that's the mean latitude with the strays or without.
  // No hop among them is ten times another.
  var places = List<(F64, F64)>()
  for site in samples.shuffled_rows(sample.seed, 15)[..max(sample.villages, 2)] {
    (north, east) = (0.05 + 0.1 * F64(site / 5), 8.0 + 0.1 * F64(site % 5))
    places.extend([(46.0 + north, east), (46.0 - north, east)])
  }

  far = List.filled_by(strays, at => (46.0, [20.0, -30.0, 170.0][at] + F64(seed % 100) / 10.0))
  expected = neighbors_among(places)
  expect neighbors_among(places + far) == expected
  expect neighbors_among(far + places).map(((a, b)) => (a - strays, b - strays))
    == expected.map(((a, b)) => (Int(a), Int(b)))
}

// The plain search below starts from the survey's coordinates, and calls nothing in land.stet.

// Kilometers east and north.
type Site = (F64, F64)

fn plain_sites(villages: [Village]) -> List<Site> {
  degrees = villages.map(village => (to_number(village.longitude), to_number(village.latitude)))
  var distinct = List<Site>()
  for place in degrees { distinct.push_unique(place) }
  latitude = distinct.sum(place => place.1) / F64(distinct.size)
  degrees.map(place => (111.195 * latitude.to_radians().cos() * place.0, 111.195 * place.1))
}

fn km_between(a: Site, b: Site) -> F64 { (a.0 - b.0).hypot(a.1 - b.1) }

// Takes the pairs of sites from the closest up, and keeps each hop that joins two groups.
fn plain_reach(sites: [Site]) -> F64 {
  var pairs = List<(F64, Size, Size)>()
  for a in 0..sites.size {
    for b in 0..a { pairs.push((km_between(sites[a], sites[b]), a, b)) }
  }

  var group_of = List<Size>.filled_by(sites.size, site => site), hops = List<F64>()
  for (km, a, b) in pairs.sorted_by(pair => pair.0) {
    (kept, merged) = (group_of[a], group_of[b])
    if kept != merged and km > 0.0 { hops.push(km) }
    group_of = group_of.map(group => if group == merged { kept } else { group })
  }

  if hops.is_empty() { return 1.0 }
  median = hops[if hops.size % 2 == 0 { hops.size / 2 - 1 } else { hops.size / 2 }]
  (hops.filter(km => km < 10.0 * median + 1e-9).max() else 0.0) * 2.0 / 3.0
}

// Works along the line that's as far from one site as from the other, and returns the length of the
// part that's in reach and no nearer to a third.
fn plain_wall_length(sites: [Site], reach: F64, a: Site, b: Site) -> F64 {
  apart = km_between(a, b)
  if apart / 2.0 >= reach { return 0.0 }
  middle = ((a.0 + b.0) / 2.0, (a.1 + b.1) / 2.0)
  along = ((a.1 - b.1) / apart, (b.0 - a.0) / apart)
  var high = (reach * reach - apart * apart / 4.0).sqrt()
  var low = -high
  for site in sites {
    if site == a or site == b { continue }
    slope = 2.0 * ((site.0 - a.0) * along.0 + (site.1 - a.1) * along.1)
    room = km_between(middle, site).powi(2) - km_between(middle, a).powi(2)
    if slope.abs() < 1e-9 {
      if room < 0.0 { return 0.0 }
    } else if slope > 0.0 {
      high = min(high, room / slope)
    } else {
      low = max(low, room / slope)
    }
  }

  high - low
}

// The hops between these are so uneven that some are near ten times the median, or far over it.
fn scattered_villages(sample: Sample) -> List<Village> {
  offsets = [0.0, 0.01, 0.02, 0.03, 0.05, 0.13, 0.15, 0.35, 3.0]
  var rng = random.new(sample.seed), places = List<(F64, F64)>()
  for _ in 0..sample.villages {
    places.push((46.0 + offsets[rng.below(sample.kinds)], 8.0 + offsets[rng.below(9)]))
  }

  villages_at(places)
}

// Half of the choices are the default.
fn chosen_reach(choice: u8) -> Reach? {
  if choice % 2 == 0 { return none }
  Reach([0.001, 0.6, 4.0, 7.0, 12.0, 30.0, 500.0, 20_000.0][choice / 2 % 8])
}

test "the neighbors and their distances are those that a plain search finds" (
  sample: Sample,
  is_scattered: Bool,
  choice: u8,
) {
  villages = if is_scattered { scattered_villages(sample) } else { sample.survey().villages }
  sites = plain_sites(villages)
  chosen = chosen_reach(choice)
  reach: F64 = chosen else plain_reach(sites)
  var expected = List<(Size, Size)>()
  for a in 0..sites.size {
    for b in a + 1..sites.size {
      if sites[a] == sites[b] or plain_wall_length(sites, reach, sites[a], sites[b]) > 1e-5 {
        expected.push((a, b))
      }
    }
  }

  borders = Land(villages, chosen).borders()
  expect borders.map(border => (border.a, border.b)) == expected
  for border in borders {
    expect (border.km - km_between(sites[border.a], sites[border.b])).abs() < 1e-9
  }
}

test "neighbors are never more than twice the reach apart" (sample: Sample, choice: u8) {
  villages = scattered_villages(sample)
  sites = plain_sites(villages)
  chosen = chosen_reach(choice)
  reach: F64 = chosen else plain_reach(sites)
  for border in Land(villages, chosen).borders() {
    expect km_between(sites[border.a], sites[border.b]) <= 2.0 * reach
  }
}

test "no village is cut off from the others, unless it's far off" (sample: Sample) {
  // On the samples' grid, no hop is ten times another.
  borders = Land(sample.survey().villages).borders()
  var reached = Set<Size>.of([0])
  for _ in 0..sample.villages {
    for border in borders {
      if reached.has(border.a) or reached.has(border.b) { reached.extend([border.a, border.b]) }
    }
  }

  expect reached.size == sample.villages
}
