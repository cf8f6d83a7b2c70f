const max_name_size = 64

// The name of a gate, a flight, a title or an edition. It's one word of the protocol, and is safe
// to use as a file's name.
pub type Name = Text where is_name(it)

fn is_name(word: Str) -> Bool {
  1 <= word.size <= max_name_size
    and not word.starts_with(".")
    and word.bytes.all(byte => byte.is_letter() or byte.is_digit() or byte is '-' | '_' | '.')
}

expect Name.of("city-guide_2.pdf") is not none
expect Name.of(each("", "..", ".hidden", "a/b", "a b", "a\n", "é")) is none
expect Name.of("a".repeat(64)) is not none and Name.of("a".repeat(65)) is none
