// How the railway's stations, sections, trains and people are named.

const code_bytes = ascii_set_where(c => c is 'A'..='Z' | '0'..='9' | '-' | '_')

// A code has no lower case, so that one thing can't be recorded under two spellings.
pub type Code = Text
  where 1 <= it.size <= 32 and it.bytes.all(c => code_bytes.has(c)),
    "must be 1 to 32 capital letters, digits, hyphens or underscores"

pub type Name = Text where 1 <= it.char_count() <= 100
