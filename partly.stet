// Text that's known only by its beginning, ending, length and possible characters.

pub module

import ./src/bounds

pub type Bounds = bounds.Bounds
pub type BackwardBounds = bounds.BackwardBounds
