// Text that a person wrote.

pub const max_size = 2_000

// With a line break or a terminal's escape code in them, one person's words could pass for
// another's.
pub type Words = Text where is_words(it)

fn is_words(text: Str) -> Bool {
  text.size <= max_size and not text.is_blank() and not text.chars.any(c => c.is_unsafe_to_print())
}
