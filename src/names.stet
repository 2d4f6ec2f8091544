// The text that carpenters type. It's shown on other people's terminals, so it may be in any script
// but can't hold control characters.

pub const max_name_bytes = 64

// Names a frame or a piece.
pub type Name = Text where is_name(it)

fn is_name(text: Str) -> Bool {
  1 <= text.size <= max_name_bytes
    and text.char_list().all(c => not c.is_space() and not c.is_unsafe_to_print())
}

expect is_name("post-3") and is_name("虹梁") and is_name("a".repeat(64))
expect not is_name(each("", "a b", "い\u{3000}一", "a\u{1b}[2J", "a\u{202e}"))
expect not is_name("a".repeat(65))
