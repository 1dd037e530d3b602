// The names that people give to accounts, streets and movements.
import error

pub type ShortText = Text where 1 <= it.char_count() <= 100

// This is for new names. A saved one is read as Text, since earlier releases allowed blank ones.
pub type Name = ShortText where not it.is_blank(), "can't be only white space"

pub fn taken() -> error.Error { error.conflict("That name is taken.", code: "name_taken") }
