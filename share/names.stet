import extra/text_order

// A form shows the message that follows the `where`.
pub type Name = Text
  where not it.is_blank() and it.char_count() <= 60, "Enter a name of up to 60 characters."

// A key that sorts names as a reader would, ignoring capitals, accents and the spaces that a page
// doesn't draw.
pub fn alphabetical(name: Str) -> Text { text_order.sort_key(name.words().list().join(" ")) }
