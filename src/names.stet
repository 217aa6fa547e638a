// The name of a person, a team, a service or a ring. It has one spelling, and is safe in a URL.
pub type Name = Text
  where 1 <= it.size <= 64 and it.bytes.all(byte => byte is 'a'..='z' | '0'..='9' | '-' | '_'),
    "must be 1 to 64 lower-case letters, digits, hyphens or underscores"

// Someone's own words on why they did something.
pub type Reason = Text where it.size <= 1_000
