// What a user writes, so that the package can run their code.

// The code whose laws are wanted. It can't use ports, so a call always gives the same answer.
pub trait Subject: Owned {
  // Holds a value of any type in the signature. It's usually a variant.
  type Value: Copy + Owned

  // Calls the signature's function of this name, with arguments of the types that it takes. Returns
  // none if the function fails, or isn't defined for them.
  evaluate(self, name: Str, arguments: [Self.Value]) -> Self.Value? uses nothing

  // Answers the signature's condition of this name, for arguments of the types that it takes.
  // Returns none if it fails. Only a subject whose signature has conditions needs this.
  evaluate_condition(self, name: Str, _arguments: [Self.Value]) -> Bool? uses nothing {
    panic("`{name}` is described as a condition, but the subject has no `evaluate_condition`")
  }

  // Says whether two values of one type count as the same. A search may miss laws unless two values
  // that are the same as a third are always the same as each other, which a tolerance breaks.
  is_same(self, a: Self.Value, b: Self.Value) -> Bool uses nothing

  // An optional hash, which speeds up a search that meets many different values. Values that count
  // as the same must have the same fingerprint, or some laws will be missed.
  fingerprint(self, _value: Self.Value) -> u64 uses nothing { 0 }

  // Lists simpler values of the type that has this name, best first. It's optional, and lets a
  // replay show a simpler counterexample than the one that was generated.
  simpler_values(self, _type_name: Str, _value: Self.Value) -> List<Self.Value> uses nothing { [] }
}
