// The kinds of character that the reader tells apart.
pub const digits = ascii_set("0123456789")
pub const letters = ascii_set_where(c => c is 'a'..='z')
pub const signs = ascii_set("+-")

// One of these may follow a figure or a time, and is no part of it.
pub const endings = ascii_set(",;:.!")

const punctuation = ascii_set_where(c => c is not ('0'..='9' | 'a'..='z' | 'A'..='Z'))

// Gives a word in lower case, without the punctuation round it.
pub fn plain(word: Str) -> Text { word.trim_chars(punctuation).lower_ascii() }
