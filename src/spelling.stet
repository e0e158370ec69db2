// Says when two names of families, marks or cuts match. No other module may decide that itself.
import unicode

// Names have the same key whatever their case, and whichever spaces are between their words.
pub fn key(name: Str) -> Text { unicode.name_key(unicode.words(name).join(" ")) }
