// Each change that could be made to a schema, with the consumers that it would affect.

part of fieldneeds

pub data Impact {
  path: FieldPath,
  change: Change,
  breaks: List<Text>,
  // For a removal, the consumers that read the field but can do without it, in order of name.
  still_read_by: List<Text> = [],
}

// Each change that could be made to a schema, in the schema's order, with those that it would
// break.
pub fn Registry.impacts(self, schema: Schema) -> List<Impact> {
  claim every path: FieldPath, change: Change {
    considers(result, path, change) == schema.offers(path, change)
  }

  claim every impact in result {
    every consumer: Text {
      impact.breaks.has(consumer)
        == not all_withstand(@reads_of(consumer), impact.path, impact.change)
    }
  }

  claim every impact in result {
    is_ascending(impact.still_read_by) and every consumer: Text {
      impact.still_read_by.has(consumer)
        == (impact.change is :remove and can_do_without(@reads_of(consumer), impact.path))
    }
  }

  needs = @needs()
  proof needs_decide_who_withstands(self, needs)
  proof needs_decide_who_remains(self, needs)
  var impacts = List<Impact>()
  for path, slot in schema.slots {
    invariant every at: FieldPath, change: Change {
      considers(impacts, at, change) == (not _rest.has(at) and schema.offers(at, change))
    }

    invariant every impact in impacts {
      lists_broken(impact.breaks, needs, impact.path, impact.change)
    }

    invariant every impact in impacts { names_remaining(impact, needs) }

    impacts.append(impacts_at(needs, path, slot))
  }

  impacts
}

fn impacts_at(needs: Needs, path: FieldPath, slot: Slot) -> List<Impact> {
  claim every at: FieldPath, change: Change {
    considers(result, at, change) == (at == path and change.applies_to(path, slot))
  }

  claim every impact in result {
    lists_broken(impact.breaks, needs, impact.path, impact.change)
  }

  claim every impact in result { names_remaining(impact, needs) }

  possible_changes(path, slot).map(change => Impact {
    path,
    change,
    breaks: broken_by(needs, path, change),
    still_read_by: if change is :remove { remaining_readers(needs, path) } else { [] },
  })
}

spec fn names_remaining(impact: Impact, needs: Needs) -> Bool {
  is_ascending(impact.still_read_by) and every consumer: Text {
    impact.still_read_by.has(consumer)
      == (impact.change is :remove and remains(needs, impact.path, consumer))
  }
}
