// Which differences between two forms, or two names, don't count.
import unicode

// Pasted text may have these: a zero-width space, a soft hyphen, a word joiner or a byte-order
// mark.
fn is_invisible(char: Char) -> Bool { char is '\u{200b}' | '\u{ad}' | '\u{2060}' | '\u{feff}' }

// Their first bytes in UTF-8. Most forms have none of these, and needn't be decoded or copied.
fn may_start_invisible(byte: u8) -> Bool { byte is 0xc2 | 0xe2 | 0xef }

pub fn without_invisible(text: Str) -> Text {
  var kept = ""
  for char in text.chars {
    if not is_invisible(char) { kept.push_char(char) }
  }

  kept
}

// Drops the invisible characters first, since one may hide a space at the edge, or part a letter
// from its accent. An umlaut can be typed as one character or as two. Case is kept, since it
// matters in some transcriptions.
pub fn normalize(text: Str) -> Text {
  if not text.bytes.any(may_start_invisible) { return unicode.nfc(unicode.trim(text)) }
  unicode.nfc(unicode.trim(without_invisible(text)))
}
