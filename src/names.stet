// The names that people give to things.

const slug_characters =
  ascii_set_where(c => c is 'a'..='z' | 'A'..='Z' | '0'..='9' | '-' | '_' | '.')

// Names a product, an offer, a page, a position, an audience, a banner or a set.
pub type Slug = Text
  where is_slug(it), "has to be 1 to 64 letters, digits, hyphens, underscores or dots"

fn is_slug(text: Str) -> Bool {
  1 <= text.size <= 64 and text.bytes.all(byte => slug_characters.has(byte))
}

pub fn are_distinct(names: [Slug]) -> Bool {
  every i in 0..names.size {
    every j in 0..i { names[i] != names[j] }
  }
}
