// Text that's known only by its beginning, ending, length and possible characters.

pub module

import ./src/alphabet
import ./src/bounds

pub type Alphabet = alphabet.Alphabet
pub type BackwardRange = alphabet.BackwardRange
pub type Bounds = bounds.Bounds
pub type BackwardBounds = bounds.BackwardBounds
