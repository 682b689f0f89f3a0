// The types of a call's arguments and result.

import ./layouts { Type }

// For a variadic function, `trailing` has the types of the optional arguments of one call.
// A function that returns nothing has an empty record as its result.
pub data Signature { parameters: List<Type>, trailing: List<Type> = [], result: Type = :record([]) }
