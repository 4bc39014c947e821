// The kinds of text that people send, and how the record names a person.
import json { Json }

// An id that its author chooses. It has only one spelling, so ids can be compared exactly.
pub type Slug = Text
  where 1 <= it.size <= 64 and it.bytes.all(byte => byte is 'a'..='z' | '0'..='9' | '-'),
    "must be 1 to 64 lower-case letters, digits or hyphens"

pub type Title = Text where not it.is_blank() and it.size <= 200, "must have 1 to 200 bytes"
pub type Prose = Text where not it.is_blank() and it.size <= 10_000, "must have 1 to 10,000 bytes"

// Accounts are never renamed or deleted, so a saved name stays true.
pub data Person is Json { id: Text, name: Text }

pub data Statement is Json { text: Prose, author: Person, made_at: Moment }
