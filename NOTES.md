# Notes

## Open questions about the spec
- **Are "optional trailing arguments" those of a variadic function, or parameters with defaults?** They're taken as variadic, like C's `...`: each call chooses their number and types. They aren't promoted as C's are, since the receiver has to get exactly what was sent.
- **May later arguments use the registers that a spilled record left free?** Real conventions differ, so the convention says. By default they may.
- **What does splitting allow?** A record's leading pieces take registers until one finds none, and the rest of the record lies on the stack in one run.

## Rules that must always hold
1. The receiver gets exactly the values that I sent, and I get exactly the result that it sent back.
2. No two of my arguments share a register or a byte, with each other or with the room for the result.
3. If my convention forbids splitting, a record that doesn't fit in the remaining registers goes entirely on the stack.
4. Each argument is where my convention says, so that compiled code finds it, and adding trailing arguments doesn't move the earlier ones.
5. Filling and reading the registers never allocates.
6. A call changes only the registers and memory that its plan names, and one that's refused changes nothing.
