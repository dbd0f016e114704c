// Discovers equations that a program's functions appear to obey, and replays them as regression
// tests.

pub module

import ./expressions
import ./reading
import ./signatures

pub type Type = signatures.Type
pub type Function = signatures.Function
pub type Signature = signatures.Signature
pub type SignatureError = signatures.SignatureError
pub type Expression = expressions.Expression
pub type Law = expressions.Law
pub type LawError = reading.LawError
