// The text that carpenters type. It's shown on other people's terminals, so it may be in any script
// but can't hold control characters.

pub const max_name_bytes = 64
pub const max_place_bytes = 200

// Names a frame or a piece.
pub type Name = Text where is_name(it)

// Says where a piece is kept, in the carpenter's own words.
pub type Place = Text where is_place(it)

fn is_name(text: Str) -> Bool {
  1 <= text.size <= max_name_bytes
    and text.char_list().all(c => not c.is_space() and not c.is_unsafe_to_print())
}

fn is_place(text: Str) -> Bool {
  chars = text.char_list()
  text.size <= max_place_bytes
    and chars.any(c => not c.is_space())
    and chars.all(c => not c.is_unsafe_to_print())
}

pub spec fn names_in(set: Set<Name>) -> List<Name> {
  claim every name: Name { result.has(name) == set.has(name) }

  set.items().map(it => it.key)
}

expect is_name("post-3") and is_name("虹梁") and is_name("a".repeat(64))
expect not is_name(each("", "a b", "い\u{3000}一", "a\u{1b}[2J", "a\u{202e}"))
expect not is_name("a".repeat(65))
expect is_place("rack 3, top shelf") and is_place("a".repeat(200))
expect not is_place(each("", "\u{3000}", "a\u{1b}[2J")) and not is_place("a".repeat(201))
