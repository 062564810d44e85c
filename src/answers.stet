// What a cell means: which forms it has, and whether it agrees with another.
import unicode

// Returns the forms in a cell such as "Bätzi | Bütschgi". There are none if it's unanswered.
pub fn forms_in(cell: Str) -> List<Text> {
  var forms = List<Text>()
  for piece in cell.split('|') {
    form = normalize(piece)
    if not form.is_empty() { forms.push_unique(form) }
  }

  forms
}

// An umlaut can be typed as one character or as two. Case is kept, since it matters in some
// transcriptions.
pub fn normalize(form: Str) -> Text { unicode.nfc(unicode.trim(form)) }

pub fn is_answered(cell: Str) -> Bool { not forms_in(cell).is_empty() }
