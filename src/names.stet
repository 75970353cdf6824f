// The name of a menu item or a kiosk.

pub type Name = Text where is_name(it)

// There are no capitals, so that one item can't be counted under two spellings.
fn is_name(text: Str) -> Bool {
  1 <= text.size <= 40 and text.bytes.all(c => c is 'a'..='z' | '0'..='9' | '-' | '_')
}
