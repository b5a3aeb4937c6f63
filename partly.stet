// Text that's known only by its beginning, ending, length and possible characters.

pub module
