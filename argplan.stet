// Decides which registers and stack bytes carry each argument of a call.

pub module

import ./core/layouts

pub type Type = layouts.Type
pub type WordSize = layouts.WordSize
pub type TooLarge = layouts.TooLarge
