import ./samples { Sample }

fn neighbors_among(places: [(F64, F64)]) -> List<(Size, Size)> {
  var villages = List<Village>()
  for (north, east) in places {
    villages.push(Village { name: "v", latitude: "{north}", longitude: "{east}" })
  }

  Land(villages).borders().map(border => (border.a, border.b))
}

test "villages that meet only at a corner aren't neighbors" {
  expect neighbors_among([(47.0, 8.0), (47.0, 8.1), (47.1, 8.0), (47.1, 8.1)])
    == [(0, 1), (0, 2), (1, 3), (2, 3)]
}

test "villages aren't neighbors across one that's between them" {
  expect neighbors_among([(47.0, 8.0), (47.0, 8.2), (47.0, 8.1)]) == [(0, 2), (1, 2)]

  // The outer two would meet far to the south, if their land had no limit.
  expect neighbors_among([(47.0, 8.0), (47.0, 8.2), (47.001, 8.1)]) == [(0, 2), (1, 2)]
}

test "villages on one site are neighbors, and share the site's other neighbors" {
  expect neighbors_among([(47.0, 8.0), (46.0, 9.0), (47.0, 8.0)]) == [(0, 1), (0, 2), (1, 2)]
  expect neighbors_among([(1e-200, 0.0), (0.0, 0.0)]) == [(0, 1)]
  expect neighbors_among([(47.0, 8.0)]) == []
}

test "a pole is a site like any other" {
  expect neighbors_among([(90.0, -180.0), (90.0, 180.0)]) == [(0, 1)]
}

test "a border knows how far apart its villages are" {
  bern = Village { name: "Bern", latitude: "46.948", longitude: "7.447" }
  zurich = Village { name: "Zürich", latitude: "47.377", longitude: "8.542" }
  expect 95.0 < Land([bern, zurich]).borders()[0].km < 96.0
}

// Works along the line that's as far from one site as from the other, and returns the length of the
// part that's in reach and no nearer to a third.
fn plain_wall_length(land: Land, a: Point, b: Point) -> F64 {
  apart = a.distance(b)
  if apart / 2.0 >= land.reach { return 0.0 }
  middle = a.toward(b, 0.5)
  along = Point { x: (a.y - b.y) / apart, y: (b.x - a.x) / apart }
  var high = (land.reach * land.reach - apart * apart / 4.0).sqrt()
  var low = -high
  for plot in land.plots {
    if plot.site == a or plot.site == b { continue }
    slope = 2.0 * plot.site.minus(a).dot(along)
    room = middle.distance_squared(plot.site) - middle.distance_squared(a)
    if slope.abs() < 1e-9 {
      if room < 0.0 { return 0.0 }
    } else if slope > 0.0 {
      high = min(high, room / slope)
    } else {
      low = max(low, room / slope)
    }
  }

  high - low
}

test "the neighbors are those that a plain search finds" (sample: Sample) {
  land = Land(sample.survey().villages)
  var sites = List.filled(sample.villages, Point { x: 0.0, y: 0.0 })
  for plot in land.plots {
    for row in plot.rows { sites[row] = plot.site }
  }

  var expected = List<(Size, Size)>()
  for a in 0..sites.size {
    for b in a + 1..sites.size {
      if sites[a] == sites[b] or plain_wall_length(land, sites[a], sites[b]) > 1e-5 {
        expected.push((a, b))
      }
    }
  }

  expect land.borders().map(border => (border.a, border.b)) == expected
}

test "no village is cut off from the others" (sample: Sample) {
  borders = Land(sample.survey().villages).borders()
  var reached = Set<Size>.of([0])
  for _ in 0..sample.villages {
    for border in borders {
      if reached.has(border.a) or reached.has(border.b) { reached.extend([border.a, border.b]) }
    }
  }

  expect reached.size == sample.villages
}
