// Comparing a proposed schema with the current one, against the same consumers.

part of fieldneeds

pub data Comparison {
  // Each difference between the schemas, whether or not anybody reads it.
  changes: Map<FieldPath, List<Difference>>,
}

pub fn Registry.compare(self, current: Schema, proposed: Schema) -> Comparison {
  Comparison { changes: find_changes(current, proposed) }
}
