// The terms that the claims are written in. They take one read at a time, and none is compiled.

part of fieldneeds

// Looks up one consumer at one position.
pub spec fn entry_at<T: Copy>(
  by_field: Map<FieldPath, Map<Text, T>>,
  path: FieldPath,
  consumer: Text,
) -> T? {
  (try by_field.get(path)).get(consumer)
}

// A read can fail at this position on some record that the schema allows.
pub spec fn Read.fails_at(self, schema: Schema, path: FieldPath) -> Bool {
  opaque

  slot = schema.slots.get(path) else return @demands(path) and schema.sends_record_around(path)
  (slot.is_optional and @demands(path)) or not @accepts(path, slot.kind)
}

pub spec fn Schema.keeps(self, path: FieldPath, promise: Promise) -> Bool {
  slot = @slots.get(path) else return not (promise.is_required and @sends_record_around(path))
  not (slot.is_optional and promise.is_required) and promise.allowed.admits(slot.kind)
}

pub spec fn Report.blames(self, path: FieldPath, consumer: Text) -> Bool {
  entry_at(@breaks, path, consumer) is not none
}

// The read is indifferent to whatever this change would let through.
pub spec fn Read.withstands(self, path: FieldPath, change: Change) -> Bool {
  opaque

  match change {
    :remove | :make_optional => not @demands(path)
    :change_type => every kind: Kind { @accepts(path, kind) }
    :allow_fractions => @accepts(path, :number)
    :add_variant => @accepts(path, :text) or every names: Names { @accepts(path, :variant(names)) }
  }
}

// The same for all that a consumer reads. It can't have a fallback for both values and cases.
pub spec fn all_withstand(declared: [Read], path: FieldPath, change: Change) -> Bool {
  if change is not :add_variant {
    return every one in declared { one.withstands(path, change) }
  }

  (every one in declared { one.accepts(path, :text) }) or every one in declared {
    every names: Names { one.accepts(path, :variant(names)) }
  }
}

// This change could be made at this position.
pub spec fn Schema.offers(self, path: FieldPath, change: Change) -> Bool {
  slot = @slots.get(path) else return false
  match change {
    :remove => @sends_record_around(path)
    :make_optional => @sends_record_around(path) and not slot.is_optional
    :change_type => true
    :allow_fractions => slot.kind is :integer
    :add_variant => slot.kind is :values(_) | :variant(_)
  }
}

pub spec fn considers(impacts: [Impact], path: FieldPath, change: Change) -> Bool {
  any impact in impacts { impact.path == path and impact.change == change }
}

pub spec fn is_listed(free: Map<FieldPath, List<Change>>, path: FieldPath, change: Change) -> Bool {
  free.get(path) is some(changes) and changes.has(change)
}

// If there's a variant at this position, it's free to gain a case.
pub spec fn is_open_to_cases(
  free: Map<FieldPath, List<Change>>,
  schema: Schema,
  path: FieldPath,
) -> Bool {
  not schema.sends_variant_at(path) or is_listed(free, path, :add_variant)
}

pub spec fn is_named(
  by_field: Map<FieldPath, List<Text>>,
  path: FieldPath,
  consumer: Text,
) -> Bool {
  by_field.get(path) is some(names) and names.has(consumer)
}

// The names are sorted, and none is repeated.
pub spec fn is_ascending(names: [Text]) -> Bool {
  every at in 1..names.size { names[at - 1] < names[at] }
}

// One thing that a consumer can lose without breaking. A notice tells of one loss or of several.
pub spec type Loss =
  | whole_position       // A field or a case that it reads is never sent.
  | fallback_name(Text)  // This value or case goes to its fallback.
  | unknown_text         // Any text that it doesn't know goes to its fallback.
  | lost_name(Text)      // It lists this value or case, which is no longer sent.

pub spec fn Read.suffers(self, loss: Loss, schema: Schema, path: FieldPath) -> Bool {
  opaque

  slot = schema.slots.get(path)
    else return loss is :whole_position
      and @visits(path)
      and path.steps.size > 0
      and has_place_in(schema.slots, path)

  @path == path and match (loss, @understands, slot.kind) {
    (:unknown_text, :values_or_other(_), :text) => true
    (:fallback_name(name), :values_or_other(known), :values(sent))
      | (:fallback_name(name), :cases_or_other(known), :variant(sent)) =>
        sent.has(name) and not known.has(name)
    else => false
  }
}

// One of a consumer's reads suffers the loss. A case that one read enters isn't lost to another.
pub spec fn consumer_suffers(
  declared: [Read],
  loss: Loss,
  schema: Schema,
  path: FieldPath,
) -> Bool {
  not (loss is :fallback_name(name) and consumer_enters(declared, path, name))
    and any one in declared { one.suffers(loss, schema, path) }
}

pub spec fn Notice.tells_of(self, loss: Loss) -> Bool {
  match self {
    :never_sent => loss is :whole_position
    :falls_back(names) => loss is :fallback_name(name) and names.has(name)
    :open_text => loss is :unknown_text
    :no_longer_gets(names) => loss is :lost_name(name) and names.has(name)
  }
}

// One of the consumer's notices at this position tells of the loss.
pub spec fn has_notice(
  notices: ByField<Notice>,
  path: FieldPath,
  consumer: Text,
  loss: Loss,
) -> Bool {
  entry_at(notices, path, consumer) is some(found) and any notice in found { notice.tells_of(loss) }
}
