// Compares text whatever its spacing, since screens and sheets are padded and wrapped.

// Returns the text with a single space between its words.
pub fn squeezed(text: Str) -> Text { text.words().list().join(" ") }

// Whether the text has these words in this order, however they're spaced.
pub fn shows(text: Str, words: Str) -> Bool { squeezed(text).contains(words) }

pub fn without_spaces(text: Str) -> Text { text.words().list().join("") }
