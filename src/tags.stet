// Ear tag numbers. Readers and people write "982 000123" or "982000123" for the same animal.

const tag_characters = ascii_set_where(c => c is 'A'..='Z' | '0'..='9' | '-')

pub type Tag = Text where 1 <= it.size <= 32 and it.bytes.all(c => tag_characters.has(c))

// Returns the tag's one spelling, or none if the text isn't a tag.
pub fn read_tag(written: Str) -> Tag? { Tag.of(written.replace(" ", "").upper_ascii()) }

expect read_tag("982 000123") == "982000123"
expect read_tag(" nt-7a") == "NT-7A"
expect read_tag(" ") is none
expect read_tag("98?2") is none
expect read_tag("9".repeat(33)) is none
