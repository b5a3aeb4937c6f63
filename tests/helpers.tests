// The pieces and templates that several files of tests use.
import partly { Alphabet, Bounds, PartialText, join, literal, unknown }

pub fn lowercase() -> Alphabet { Alphabet.range('a', 'z') }
pub fn decimal() -> Alphabet { Alphabet.range('0', '9') }

// An unknown piece of a to z, and of any `others`.
pub fn letters(min: Size = 1, max: Size = 8, others: Str = "") -> PartialText {
  unknown(Bounds.between(min, max), lowercase().union(Alphabet.of(others)))
}

// An unknown piece of 0 to 9.
pub fn digits(min: Size = 1, max: Size = 3) -> PartialText {
  unknown(Bounds.between(min, max), decimal())
}

// Two pieces, with a literal between them.
pub fn around(
  separator: Str,
  left: PartialText = letters(),
  right: PartialText = letters(),
) -> PartialText {
  join([left, literal(separator), right])
}

// "users/", one to eight digits, and ".json".
pub fn user_file() -> PartialText { join([literal("users/"), digits(1, 8), literal(".json")]) }
