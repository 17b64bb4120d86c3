// What an account, a batch, a barge or a ship may be called.
pub type Name = Text where 1 <= it.char_count() <= 100
