// What the proofs need to know of `is_same_type`. None of this is compiled.

part of wiring

proof fn Trail.shows_same(self, a: Type, b: Type) {
  require @leads(a, b)
  claim is_same_type(a, b)
}

proof fn equal_types_are_the_same<Type: Equal + Copy + Owned>(a: Type, b: Type) {
  about is_same_type(a, b)
  claim if identical(a, b) or is_equal_type(a, b) or is_equal_type(b, a) { is_same_type(a, b) }

  if identical(a, b) { Trail<Type> { types: [a] }.shows_same(a, b) }
  if is_equal_type(a, b) or is_equal_type(b, a) { Trail<Type> { types: [a, b] }.shows_same(a, b) }
}

proof fn same_types_chain<Type: Equal + Copy + Owned>(a: Type, b: Type, c: Type) {
  about is_same_type(a, b), is_same_type(b, c)
  claim if is_same_type(a, b) and is_same_type(b, c) { is_same_type(a, c) }

  // Int and Text don't need this step, but an importer's types may.
  prove every first: Trail<Type> {
    every second: Trail<Type> {
      if first.leads(a, b) and second.leads(b, c) { is_same_type(a, c) }
    }
  } by {
    Trail<Type> { types: first.types + second.types[1..] }.shows_same(a, c)
  }
}
