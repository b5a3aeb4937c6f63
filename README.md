# partly
A Stet package for text that's known only by its beginning, ending, length and possible characters.
