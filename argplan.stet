// Decides which registers and stack bytes carry each argument of a call.

pub module

import ./core/conventions
import ./core/fields
import ./core/float_copies
import ./core/layouts
import ./core/machines
import ./core/placing
import ./core/plans
import ./core/platforms
import ./core/signatures

// What the caller describes.
pub type Convention = conventions.Convention
pub type Registers = placing.Registers
pub type Trailing = conventions.Trailing
pub type WordSize = layouts.WordSize
pub type Signature = signatures.Signature
pub type Type = layouts.Type

// Ready-made conventions.
pub const system_v_x86_64: Convention = platforms.system_v_x86_64
pub const windows_x64: Convention = platforms.windows_x64
pub const aarch64_linux: Convention = platforms.aarch64_linux

// What the package decides.
pub type Planner = plans.Planner
pub type Plan = plans.Plan
pub type Placement = placing.Placement
pub type Register = placing.Register
pub type Bank = placing.Bank
pub type Span = placing.Span
pub type FloatSize = layouts.FloatSize
pub type FloatCount = plans.FloatCount
pub type FloatCopy = float_copies.FloatCopy

// What a plan fills and reads.
pub type Machine = machines.Machine
pub type Reply = plans.Reply
pub type Field = fields.Field
pub type ScalarKind = layouts.ScalarKind

// What it refuses.
pub type BadConvention = conventions.BadConvention
pub type TooLarge = layouts.TooLarge
pub type CallError = machines.CallError
pub type FieldError = fields.FieldError
