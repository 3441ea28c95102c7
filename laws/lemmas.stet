// Facts that other proofs use. They add nothing to what the package promises.

part of fieldneeds

proof fn combined_needs_serve_the_reads(
  registry: Registry,
  needs: Needs,
  obligations: Map<FieldPath, Obligation>,
  path: FieldPath,
) {
  require every consumer: Text {
    lists_need(needs, path, consumer, registry.reads_of(consumer))
  }

  require combines(obligations, needs, path)

  claim owed_at(obligations, path).serves(registry, path)
  claim is_owed_to_its_readers(obligations, registry, path)

  prove every consumer, declared in registry.consumers {
    lists_need(needs, path, consumer, declared)
  }

  if needs.get(path) is some(readers) {
    prove every consumer, needed in readers { needed.sums_up(registry.reads_of(consumer), path) }
  }

  prove every consumer: Text {
    need = entry_at(needs, path, consumer) else Promise {}
    need.is_empty() == (not need.is_required and need.allowed.admits(:anything))
  }
}

proof fn needs_decide_who_withstands(registry: Registry, needs: Needs) {
  require every path: FieldPath, consumer: Text {
    lists_need(needs, path, consumer, registry.reads_of(consumer))
  }

  claim every path: FieldPath, consumer: Text, change: Change {
    need_survives(needs, path, consumer, change)
      == all_withstand(registry.reads_of(consumer), path, change)
  } by {
    a_promise_survives_as_its_reads_do(
      entry_at(needs, path, consumer) else Promise {},
      registry.reads_of(consumer),
      path,
      change,
    )
  }
}

proof fn needs_decide_who_remains(registry: Registry, needs: Needs) {
  require every path: FieldPath, consumer: Text {
    lists_need(needs, path, consumer, registry.reads_of(consumer))
  }

  claim every path: FieldPath, consumer: Text {
    remains(needs, path, consumer) == can_do_without(registry.reads_of(consumer), path)
  }
}

proof fn needs_decide_what_is_needed_inside(registry: Registry, needs: Needs, schema: Schema) {
  require every path: FieldPath, consumer: Text {
    lists_need(needs, path, consumer, registry.reads_of(consumer))
  }

  claim every field: FieldPath {
    is_needed_inside(needs, schema, field) == registry.relies_on_child_of(schema, field)
  }

  prove every path: FieldPath { is_needed(needs, path) == registry.relies_on(path) }
}

proof fn a_promise_survives_as_its_reads_do(
  promise: Promise,
  declared: [Read],
  path: FieldPath,
  change: Change,
) {
  require promise.sums_up(declared, path)

  claim promise.survives(change) == all_withstand(declared, path, change)

  prove (promise.allowed is :anything) == promise.allowed.admits(:anything)

  known = if promise.allowed is :cases(names) { names.keys() } else { [] }
  prove (promise.allowed is :anything | :variant)
    == promise.allowed.admits(:variant(only_name(unlisted(known))))
}

// The prover knows that this returns, and doesn't know that of `Set.of`.
fn only_name(name: Str) -> Names {
  var names = Set<Text>()
  names.add(name)
  names
}

// However many names are listed, there's another.
spec fn unlisted(names: [Text]) -> Text {
  claim not names.has(result)

  numbers = range_list(0, names.size + 1)
  prove any n in numbers { not names.has("{n}") } by {
    if every n in numbers { names.has("{n}") } {
      prove every a in numbers {
        every b in numbers { a == b or "{a}" != "{b}" }
      } by {
        distinct_ints_print_differently(a, b)
      }

      pigeonhole(numbers, n => "{n}", names)
    }
  }

  "{numbers.first_where(n => not names.has("{n}")) else 0}"
}

// Each position around a slot has a slot too, whose kind can hold the next.
proof fn the_way_to_a_slot_is_open(schema: Schema, path: FieldPath) {
  decreases path.steps.size

  claim if schema.slots.has(path) {
    every outer: FieldPath {
      if path.is_within(outer) {
        schema.slots.get(outer) is some(slot)
          and (path == outer or path.steps[outer.steps.size].leads_into(slot.kind))
      }
    }
  }

  if path.steps.size > 0 { the_way_to_a_slot_is_open(schema, path.parent()) }
}

// A read gets all the way to where it loses something.
proof fn a_loss_is_reached(one: Read, schema: Schema, loss: Loss, path: FieldPath, depth: Size) {
  require one.suffers(loss, schema, path), depth <= one.path.steps.size

  claim one.visits(path)
  claim if depth == path.steps.size { path == one.path.first_steps(depth) }
  claim if depth < path.steps.size {
    schema.slots.get(one.path.first_steps(depth)) is some(slot)
      and one.path.steps[depth].leads_into(slot.kind)
  }

  if depth < path.steps.size { the_way_to_a_slot_is_open(schema, path.parent()) }
}
