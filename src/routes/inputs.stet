// Inputs that several routes take.
import server/owned

// Names are printed on the feeding sheet, where a line break could pass for another animal's line.
pub type Name = Text
  where 1 <= it.char_count() <= 100 and not it.chars.any(c => c.is_unsafe_to_print()),
    "must be 1 to 100 printable characters"

// A list's `after` and `limit`, from the query string.
pub type Paging = owned.Wanted<500>
