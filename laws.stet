// Discovers equations that a program's functions appear to obey, and replays them as regression
// tests.

pub module

import ./signatures

pub type Type = signatures.Type
pub type Function = signatures.Function
pub type Signature = signatures.Signature
pub type SignatureError = signatures.SignatureError
