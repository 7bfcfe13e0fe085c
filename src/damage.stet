// The failure of everything that reads an index, when its bytes aren't what was written.
pub data Damaged {}
