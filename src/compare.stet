// Comparing a proposed schema with the current one, against the same consumers.

part of fieldneeds

// What's found at each position, for each consumer.
pub type ByField<T> = Map<FieldPath, Map<Text, List<T>>>

pub data Comparison {
  // Each difference between the schemas, whether or not anybody reads it, with the consumers that
  // it gives a new break, in order of name.
  changes: Map<FieldPath, Map<Difference, List<Text>>>,
  // The proposed schema's breaks that the proposal is to blame for.
  new_breaks: ByField<Reason>,
  // The rest of its breaks.
  already_broken: ByField<Reason>,
}

pub fn Comparison.is_safe(self) -> Bool { @new_breaks.is_empty() }

pub fn Registry.compare(self, current: Schema, proposed: Schema) -> Comparison {
  before = @check(current)
  after = @check(proposed)
  (new_breaks, already_broken) =
    divide_breaks(@consumers, current, proposed, before.breaks, after.breaks)
  Comparison { changes: find_changes(current, proposed, new_breaks), new_breaks, already_broken }
}
