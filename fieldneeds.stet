// Combines what consumers expect of a record, to show which producer changes would break whom, and
// the least that the producer must keep promising.

pub module

// Schemas and reads come from other teams, so none of them may fail a guard or loop forever. These
// lines don't limit memory, which grows with the square of a path's depth.
must only panic explicitly
must terminate

part src/paths
part src/schemas
part src/promises
part src/reads
part src/entered_cases
part src/registry
part src/check
part src/breaks
part src/notices
part src/changes
part src/impacts
part src/free
part src/removals
part src/already_read
part src/free_inside
part src/compare
part src/differences
part src/new_breaks
part src/affected
part src/lost_names
part src/wording

// The terms that the claims are written in. None of them is compiled.
part src/terms/paths
part src/terms/shapes
part src/terms/schemas
part src/terms/reads
part src/terms/obligations
part src/terms/lookups
part src/terms/breaks
part src/terms/notices
part src/terms/changes
part src/terms/comparisons
part src/terms/causes

part laws/obligations
part laws/changes
part laws/impacts
part laws/notices
part laws/free_inside
part laws/records
part laws/false_alarms
part laws/comparisons
part laws/newly_affected
part laws/lemmas
part laws/causes
