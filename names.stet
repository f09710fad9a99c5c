// The name of a store, a gift or someone who is paid.
pub module

// Every receipt repeats its stores' names, so without a limit a small history could print a huge
// amount. A character here is a Unicode code point.
pub type Name = Text where 1 <= it.char_count() <= 200, "must have from 1 to 200 characters"
