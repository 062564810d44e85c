import ./samples { Sample }

test "a form is listed for just the villages whose cells have it" (sample: Sample, seed: u32) {
  given = sample.survey()
  atlas = Index(given, samples.shuffled_rows(seed, sample.villages))
  for at, question in atlas.questions {
    usages = of_question(atlas, question)
    for form in ["a", "b", "c", "d"] {
      expected = atlas.chain.filter(row => samples.cell(given, row, at).contains(form))
      listed = usages.filter(usage => usage.form == form).flat_map(usage => usage.stretches)
      expect listed.flat_map(stretch => copy atlas.chain[stretch.start..stretch.end]) == expected
      for k in 1..listed.size { expect listed[k - 1].end < listed[k].start }
    }

    expect usages.all(usage => usage.form.size == 1)
    expect usages.map(usage => -usage.village_count()).is_sorted()
  }
}
