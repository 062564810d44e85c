import ./samples { Sample }
import ./survey

// Four villages in a line, with one form, both forms, the other form and no answer.
fn line_index() -> Index {
  given = survey.parse("""
    village,latitude,longitude,first,<second>
    A&B,47,8.0,a,x
    C,47,8.1,a|b,y
    D,47,8.2,b,y
    E,47,8.3,,x
    """) catch e {
    panic("{e.message}")
  }

  Index(given, [2, 0, 3, 1])
}

test "a boundary is drawn only between neighbors that both answered, with no form in common" {
  atlas = line_index()
  expect map(atlas, atlas.questions[0]).count("<line") == 0
  expect map(atlas, atlas.questions[1]).count("<line") == 2
}

test "the sharpest boundary is the heaviest" {
  drawn = map(line_index(), none)
  expect drawn.count("<line") == 2
  expect drawn.count("stroke-width='6.00'") == 1 and drawn.count("stroke-width='1.50'") == 1
}

test "a question's map has its forms, with stripes for two and gray for none" {
  atlas = line_index()
  drawn = map(atlas, atlas.questions[0])
  expect drawn.contains(">a (2)<") and drawn.contains(">b (2)<")
  expect drawn.count("<pattern") == 1 and drawn.count("#e6e4df") == 1
}

test "names can't break the markup" {
  atlas = line_index()
  drawn = map(atlas, atlas.questions[1])
  expect drawn.contains(">A&amp;B<") and drawn.contains(">&lt;second&gt;<")
}

test "any survey can be drawn" (sample: Sample) {
  atlas = Index(sample.survey(), samples.shuffled_rows(0, sample.villages))
  for drawn in [map(atlas, none), map(atlas, atlas.questions[0])] {
    expect not drawn.contains("NaN") and not drawn.contains("inf")
    expect drawn.count("<polygon") == Land(atlas.villages).plots.size
  }
}
