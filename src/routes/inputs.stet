// Inputs that several routes take.

pub type Name = Text where 1 <= it.char_count() <= 100
