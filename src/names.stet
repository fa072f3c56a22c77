// The words that requests are made of, each in the one spelling that's stored and compared.
import unicode

// The name of a work, a location or a point of failure.
pub type Label = Text where 1 <= it.size <= 200

pub fn label(word: Str) -> Label? {
  if word.chars.all(is_plain) { Label.of(word) } else { none }
}

// Case is ignored, or "Annex" and "annex" would pass for two buildings.
pub fn point_of_failure(word: Str) -> Label? { label(unicode.lower(word)) }

// Whether a character can be shown as it is, inside one word of a reply.
fn is_plain(character: Char) -> Bool {
  not character.is_space() and not character.is_unsafe_to_print()
}

expect label("ark:/12148/Ébauche") == some("ark:/12148/Ébauche")
expect label("a\rb") is none
expect point_of_failure("Dépôt-É") == some("dépôt-é")
