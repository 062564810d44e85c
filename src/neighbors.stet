// The rules for reporting neighbors: which pairs `boundaries` and `draw` show, and what they warn
// of.
import ./boundaries { Boundary }
import ./index { Index, Question }
import ./land { Border, Land, Reach }
import ./ranking { Cutoff }
import ./reports

// What to compare.
pub type Scope =
  | whole_map               // every pair, on every question
  | one_village(row: Size)  // just this village's pairs, on every question
  | one_question(Question)  // every pair, on just this question

pub data Findings {
  land: Land,
  has_pairs: Bool,         // whether the scope has any, even if none is ranked
  ranked: List<Boundary>,  // sharpest first
  warnings: List<Text>,    // in the order to print them
}

// `reach` and `min_compared` are none unless the user gave them. A damaged index fails here, so it
// gets no warning about its map.
pub fn find(atlas: Index, scope: Scope, reach: Reach?, min_compared: Int?) -> Findings {
  land = Land(atlas.villages, reach)
  borders = land.borders()
  pairs = match scope {
    :whole_map => boundaries.measure(atlas, borders, atlas.questions)
    :one_village(row) => boundaries.of_village(atlas, borders, row)
    :one_question(asked) => boundaries.measure(atlas, borders, [asked])
  }

  // On one question no pair can rest on more than that one, so there's no default to work out.
  // Otherwise the default goes by just the scope's pairs.
  least: Int? = if scope is :one_question(_) { 1 } else { min_compared }
  cutoff = Cutoff(least, pairs.map(pair => pair.tally))
  ranked = boundaries.rank(pairs, cutoff.min_compared)

  possible_warnings = [
    groups_warning(land, borders, reach),
    isolated_warning(atlas, land, borders, scope),
    reports.left_out(cutoff, "pair of neighbors", "pairs of neighbors"),
  ]

  warnings = possible_warnings.filter_map(warning => warning)
  Findings { land, has_pairs: not pairs.is_empty(), ranked, warnings }
}

// This goes by the whole map, whatever the scope. It suggests --reach, so a user who gave that
// doesn't get it.
fn groups_warning(land: Land, borders: [Border], reach: Reach?) -> Text? {
  if reach is not none { return none }
  count = land.group_count(borders)
  if count > 1 { reports.separate_groups(count) } else { none }
}

// A user who asked about one village isn't told of the others, and a survey's only village can't be
// expected to have a neighbor.
fn isolated_warning(atlas: Index, land: Land, borders: [Border], scope: Scope) -> Text? {
  if scope is :one_village(_) or atlas.villages.size == 1 { return none }
  rows = land.isolated_rows(borders)
  if rows.is_empty() { none } else { reports.isolated(atlas, rows) }
}
