// Showing text that someone typed. It's saved as it came, so pass it through `isolate` wherever
// it's shown, apart from in a field.

// Keeps the text from changing how anything around it reads. A browser would otherwise take nearby
// words and numbers into a run of Hebrew or Arabic, or reverse them after an invisible override.
//
// A <bdi> isn't enough, since the text could close that itself, with a control or by ending its
// paragraph. So the controls are left out, and each paragraph is isolated by itself.
pub fn isolate(text: Str) -> Text {
  var shown = "", paragraph = ""
  for char in text.chars {
    if char is '\n' | '\r' | '\u{1c}'..='\u{1e}' | '\u{85}' | '\u{2029}' {
      shown.add("{isolate_paragraph(paragraph)}{char}")
      paragraph.clear()
    } else if char is not '\u{202a}'..='\u{202e}' | '\u{2066}'..='\u{2069}' {
      paragraph.push_char(char)
    }
  }

  shown + isolate_paragraph(paragraph)
}

// Text that only runs from left to right needs nothing, so copying it picks up nothing invisible.
fn isolate_paragraph(text: Str) -> Text {
  for char in text.chars {
    if is_right_to_left(char) { return "\u{2068}{text}\u{2069}" }
  }

  text
}

// The right-to-left mark, and the blocks that Unicode sets aside for such scripts.
fn is_right_to_left(char: Char) -> Bool {
  char is '\u{200f}' | '\u{590}'..='\u{8ff}' | '\u{fb1d}'..='\u{fdff}' | '\u{fe70}'..='\u{fefe}'
    | '\u{10800}'..='\u{10fff}' | '\u{1e800}'..='\u{1efff}'
}
