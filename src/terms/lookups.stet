// Terms for the maps and the lists of names that the calls return.

part of fieldneeds

// Looks up one consumer at one position.
pub spec fn entry_at<T: Copy>(
  by_field: Map<FieldPath, Map<Text, T>>,
  path: FieldPath,
  consumer: Text,
) -> T? {
  (try by_field.get(path)).get(consumer)
}

pub spec fn is_named(
  by_field: Map<FieldPath, List<Text>>,
  path: FieldPath,
  consumer: Text,
) -> Bool {
  by_field.get(path) is some(names) and names.has(consumer)
}

// The names are sorted, and none is repeated.
pub spec fn is_ascending(names: [Text]) -> Bool {
  every at in 1..names.size { names[at - 1] < names[at] }
}
