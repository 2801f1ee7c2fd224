// The words that name people and subjects. They're sent on to other clients inside a line, so they
// can't hold a space or a control character. They have no capitals, so each has one spelling.

pub type Name = Text where is_word(it)
pub type Subject = Text where is_word(it)

fn is_word(text: Str) -> Bool {
  1 <= text.size <= 32 and text.bytes.all(c => c is 'a'..='z' | '0'..='9' | '-' | '_' | '.')
}
