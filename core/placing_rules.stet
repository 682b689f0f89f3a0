// Where a convention says that each value goes, stated plainly for the claims. None of it is built.

import ./conventions { Convention }
import ./layouts { Type, has_integer_in }
import ./placing { Bank }

// The bank of one word-sized piece of a value.
internal spec fn bank_of(type: Type, piece: Int, convention: Convention) -> Bank {
  word_size = convention.word_size
  is_integer = has_integer_in(type, piece * word_size, (piece + 1) * word_size, word_size)
  if is_integer or convention.floats_as_integers { :integer } else { :float }
}
