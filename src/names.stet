// The names that people give to accounts, streets and movements.
import error

pub type Name = Text where 1 <= it.char_count() <= 100

pub fn taken() -> error.Error { error.conflict("That name is taken.", code: "name_taken") }
