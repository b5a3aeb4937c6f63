// The pieces and templates that several files of tests use.
import partly { Alphabet, Bounds, PartialText, join, literal, unknown }

pub fn lowercase() -> Alphabet { Alphabet.range('a', 'z') }
pub fn decimal() -> Alphabet { Alphabet.range('0', '9') }

// An unknown piece of a to z, and of any `others`.
pub fn letters(min: Size = 1, max: Size = 8, others: Str = "") -> PartialText {
  unknown(Bounds.between(min, max), lowercase().union(Alphabet.of(others)))
}

// An unknown piece of 0 to 9.
pub fn digits(min: Size = 1, max: Size = 3) -> PartialText {
  unknown(Bounds.between(min, max), decimal())
}

// Two pieces, with a literal between them.
pub fn around(
  separator: Str,
  left: PartialText = letters(),
  right: PartialText = letters(),
) -> PartialText {
  join([left, literal(separator), right])
}

// "users/", one to eight digits, and ".json".
pub fn user_file() -> PartialText { join([literal("users/"), digits(1, 8), literal(".json")]) }

// A name with a hyphen and a number after it.
pub fn numbered(name: PartialText) -> PartialText { around("-", name, digits()) }

// The name as it is, or else numbered and cut to 12 characters.
pub fn maybe_numbered(name: PartialText) -> PartialText { name.either(numbered(name).first(12)) }

// How a loop's step checks the length, as a template checker's does.
pub data Refused { length: Bounds }

pub fn checked(text: PartialText, allowed: Bounds) -> PartialText fails Refused {
  if text.has_length(allowed) != :always { fail Refused { length: text.length } }
  text
}

// This check lets a text with no upper limit through.
pub fn checked_if_limited(text: PartialText, most: Size) -> PartialText fails Refused {
  if text.length.max is none { text } else { checked(text, Bounds.at_most(most)) }
}
