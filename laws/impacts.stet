// Which changes would break whom. These compare `impacts` with making a change, and then checking
// the schema that results.

part of fieldneeds

pub proof fn every_change_has_an_impact(
  registry: Registry,
  before: Schema,
  after: Schema,
  position: FieldPath,
  change: Change,
  name: Text,
) {
  require after.makes(change, before, position, name), not after.agrees_at(before, position)
  require change is not :remove | :make_optional or position.steps.last() is some(:field(_))

  claim considers(registry.impacts(before), position, change)
}

pub proof fn an_impact_names_everyone_that_it_breaks(
  registry: Registry,
  before: Schema,
  after: Schema,
  impact: Impact,
  name: Text,
  path: FieldPath,
  consumer: Text,
) {
  require after.makes(impact.change, before, impact.path, name)
  require every one in registry.reads_of(consumer) {
    impact.change is not :add_variant or not one.path.enters(impact.path, name)
  }

  claim if registry.impacts(before).has(impact)
      and registry.check(after).blames(path, consumer)
      and not registry.check(before).blames(path, consumer) {
    impact.breaks.has(consumer)
  }

  if registry.reads_of(consumer).first_where(one => one.fails_at(after, path)) is some(failing) {
    free_change_for_one_read(failing, before, after, impact.path, impact.change, name, path)
  }
}

// `change_type` and `add_variant` each stand for many changes. This takes the worst: a type that
// promises nothing, and a name that the consumer doesn't know.
pub proof fn an_impact_breaks_everyone_that_it_names(
  registry: Registry,
  before: Schema,
  after: Schema,
  impact: Impact,
  name: Text,
  consumer: Text,
) {
  require after.makes(impact.change, before, impact.path, name)
  require impact.change is not :change_type or after.slots.get(impact.path)?.kind is some(:anything)
  require every one in registry.reads_of(consumer) {
    impact.change is not :add_variant
      or one.path != impact.path
      or not one.understands.only_names().has(name)
  }

  claim if registry.impacts(before) returns impacts {
    if registry.check(after) returns report {
      if impacts.has(impact) and impact.breaks.has(consumer) {
        report.blames(impact.path, consumer)
      }
    }
  }

  if before.offers(impact.path, impact.change) {
    worst_change_for_one_consumer(
      registry.reads_of(consumer),
      before,
      after,
      impact.path,
      impact.change,
      name,
    )
  }
}

proof fn worst_change_for_one_consumer(
  declared: [Read],
  before: Schema,
  after: Schema,
  position: FieldPath,
  change: Change,
  name: Text,
) {
  require before.offers(position, change), after.makes(change, before, position, name)
  require change is not :change_type or after.slots.get(position)?.kind is some(:anything)
  require every one in declared {
    change is not :add_variant or one.path != position or not one.understands.only_names().has(name)
  }

  claim all_withstand(declared, position, change)
    or any one in declared { one.fails_at(after, position) }

  if every one in declared { not one.fails_at(after, position) } {
    match change {
      // The record around the field is still sent, so a read that needs the field would fail.
      :remove => prove after.sends_record_around(position)
      :add_variant => if after.slots.get(position) is some(slot) {
        prove every one in declared { one.accepts(position, slot.kind) }
        if slot.kind is :values(names) {
          prove names.has(name)
          prove every one in declared { one.accepts(position, :text) }
        }

        if slot.kind is :variant(names) {
          prove names.has(name)
          prove every one in declared {
            every others: Names { one.accepts(position, :variant(others)) }
          }
        }
      }
      else => prove every one in declared { one.withstands(position, change) }
    }
  }
}
