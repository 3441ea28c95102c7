// Combines what consumers expect of a record, to show which producer changes would break whom, and
// the least that the producer must keep promising.

pub module

part src/paths, src/schemas, src/promises, src/reads, src/registry, src/check, src/changes
