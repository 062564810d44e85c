import ./land { Land }
import ./samples { Sample }
import ./survey { Survey }

fn expect_plain_boundaries(given: Survey, seed: u32) {
  atlas = Index(given, samples.shuffled_rows(seed, given.villages.size))
  borders = Land(given.villages).borders()
  var expected = borders.map(border => {
    tally =
      samples.plain_tally(samples.cells_of(given, border.a), samples.cells_of(given, border.b))
    Boundary { border, tally }
  })

  measured = measure(atlas, borders, atlas.questions)
  expect measured == expected

  expected.retain(each => each.tally != Tally {})
  expected.sort_by(each => {
    (F64(each.tally.agreed) / F64(each.tally.agreed + each.tally.differed), -each.tally.differed)
  })

  expect rank(measured, 1) == expected
}

test "the boundaries are what counting in the survey gives" (sample: Sample, seed: u32) {
  expect_plain_boundaries(sample.survey(), seed)
}

test "with more villages than a block of the finder, and more questions than parts" {
  expect_plain_boundaries(samples.random_survey(3, 70, 20), 4)
}
