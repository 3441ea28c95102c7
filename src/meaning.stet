// The terms that the claims are written in. They take one read at a time, and none is compiled.

part of fieldneeds

// The read ends at this position, or passes through it.
pub spec fn Read.visits(self, path: FieldPath) -> Bool { path.steps.is_prefix_of(@path.steps) }

// The read can't do without the field at this position.
pub spec fn Read.demands(self, path: FieldPath) -> Bool {
  @visits(path) and path.steps.last() is some(:field(_)) and not @may_be_absent[path.steps.size - 1]
}

// The read can handle this kind of value at this position, or never looks there.
pub spec fn Read.accepts(self, path: FieldPath, kind: Kind) -> Bool {
  if not @visits(path) { return true }
  if @path.steps.get(path.steps.size) is some(next) { return next.leads_into(kind) }
  @understands.covers(kind)
}

pub spec fn Step.leads_into(self, kind: Kind) -> Bool {
  match self {
    :field(_) => kind is :record
    :item => kind is :list
    :entry => kind is :map
    :case(_) => kind is :variant(_)
  }
}

pub spec fn Understands.covers(self, kind: Kind) -> Bool {
  match self {
    :anything => true
    :boolean => kind is :boolean
    :integer => kind is :integer
    :number => kind is :integer | :number
    :text | :values_or_other(_) => kind is :text | :values(_)
    :values(known) => kind is :values(sent) and every name in sent { known.has(name) }
    :cases(known) => kind is :variant(sent) and every name in sent { known.has(name) }
    :cases_or_other(_) => kind is :variant(_)
  }
}

// The promise is what these reads need of this position, and no more.
pub spec fn Promise.sums_up(self, declared: [Read], path: FieldPath) -> Bool {
  @is_required == (any one in declared { one.demands(path) }) and every kind: Kind {
    @allowed.admits(kind) == every one in declared { one.accepts(path, kind) }
  }
}

// What a consumer has declared, which is nothing if it isn't in the registry.
pub spec fn Registry.reads_of(self, consumer: Text) -> [Read] { @consumers.get(consumer) else [] }

pub spec fn Registry.nobody_reads(self, path: FieldPath) -> Bool {
  every _, declared in @consumers {
    every one in declared { not one.visits(path) }
  }
}

// The promise is what all the consumers together need of this position, and no more.
pub spec fn Promise.serves(self, registry: Registry, path: FieldPath) -> Bool {
  @is_required == (any _, declared in registry.consumers {
    any one in declared { one.demands(path) }
  })
    and every kind: Kind {
      @allowed.admits(kind) == every _, declared in registry.consumers {
        every one in declared { one.accepts(path, kind) }
      }
    }
}

// What's owed at a position, which is the empty promise if no obligation is listed.
pub spec fn owed_at(obligations: Map<FieldPath, Obligation>, path: FieldPath) -> Promise {
  obligations.get(path)?.promise else Promise {}
}

pub spec fn is_owed(
  obligations: Map<FieldPath, Obligation>,
  path: FieldPath,
  consumer: Text,
) -> Bool {
  obligations.get(path) is some(obligation) and obligation.owed_to.has(consumer)
}

// It's owed to just those that need the field to be there, or need a particular type.
pub spec fn is_owed_to_its_readers(
  obligations: Map<FieldPath, Obligation>,
  registry: Registry,
  path: FieldPath,
) -> Bool {
  every consumer: Text {
    is_owed(obligations, path, consumer) == any one in registry.reads_of(consumer) {
      one.demands(path) or not one.accepts(path, :anything)
    }
  }
}

// Looks up one consumer at one position.
pub spec fn entry_at<T: Copy>(
  by_field: Map<FieldPath, Map<Text, T>>,
  path: FieldPath,
  consumer: Text,
) -> T? {
  (try by_field.get(path)).get(consumer)
}

// A read can fail at this position on some record that the schema allows.
pub spec fn Read.fails_at(self, schema: Schema, path: FieldPath) -> Bool {
  opaque

  slot = schema.slots.get(path) else return @demands(path) and schema.sends_record_around(path)
  (slot.is_optional and @demands(path)) or not @accepts(path, slot.kind)
}

pub spec fn Schema.sends_record_around(self, path: FieldPath) -> Bool {
  path.steps.size > 0 and @slots.get(path.parent()) is some(outer) and outer.kind is :record
}

// The position is the whole record, or the one around it has a kind that can hold it.
pub spec fn has_place_in(slots: Map<FieldPath, Slot>, path: FieldPath) -> Bool {
  step = path.steps.last() else return true
  slots.get(path.parent()) is some(outer) and step.leads_into(outer.kind)
}

// Apart from a field, a position has a slot whenever the kind around it calls for one. A case only
// has one then.
pub spec fn agrees_with_outer_kind(slots: Map<FieldPath, Slot>, path: FieldPath) -> Bool {
  opaque

  step = path.steps.last() else return true
  outer = slots.get(path.parent()) else return true
  match (step, outer.kind) {
    (:case(name), :variant(names)) => slots.has(path) == names.has(name)
    (:item, :list) | (:entry, :map) => slots.has(path)
    else => true
  }
}

pub spec fn FieldPath.parent(self) -> FieldPath {
  FieldPath { steps: @steps[..max(@steps.size - 1, 0)] }
}

pub spec fn FieldPath.is_within(self, outer: FieldPath) -> Bool { outer.steps.is_prefix_of(@steps) }

// The path leads into the case `name` of the variant at `position`.
pub spec fn FieldPath.enters(self, position: FieldPath, name: Text) -> Bool {
  @is_within(position)
    and @steps.get(position.steps.size) is some(:case(entered))
    and entered == name
}

pub spec fn Schema.keeps(self, path: FieldPath, promise: Promise) -> Bool {
  slot = @slots.get(path) else return not (promise.is_required and @sends_record_around(path))
  not (slot.is_optional and promise.is_required) and promise.allowed.admits(slot.kind)
}

pub spec fn Report.blames(self, path: FieldPath, consumer: Text) -> Bool {
  entry_at(@breaks, path, consumer) is not none
}

// The read is indifferent to whatever this change would let through.
pub spec fn Read.withstands(self, path: FieldPath, change: Change) -> Bool {
  opaque

  match change {
    :remove | :make_optional => not @demands(path)
    :change_type => every kind: Kind { @accepts(path, kind) }
    :allow_fractions => @accepts(path, :number)
    :add_variant => @accepts(path, :text) or every names: Names { @accepts(path, :variant(names)) }
  }
}

// The same for all that a consumer reads. It can't have a fallback for both values and cases.
pub spec fn all_withstand(declared: [Read], path: FieldPath, change: Change) -> Bool {
  if change is not :add_variant {
    return every one in declared { one.withstands(path, change) }
  }

  (every one in declared { one.accepts(path, :text) }) or every one in declared {
    every names: Names { one.accepts(path, :variant(names)) }
  }
}

// This change could be made at this position.
pub spec fn Schema.offers(self, path: FieldPath, change: Change) -> Bool {
  slot = @slots.get(path) else return false
  match change {
    :remove => @sends_record_around(path)
    :make_optional => @sends_record_around(path) and not slot.is_optional
    :change_type => true
    :allow_fractions => slot.kind is :integer
    :add_variant => slot.kind is :values(_) | :variant(_)
  }
}

pub spec fn considers(impacts: [Impact], path: FieldPath, change: Change) -> Bool {
  any impact in impacts { impact.path == path and impact.change == change }
}

pub spec fn is_listed(free: Map<FieldPath, List<Change>>, path: FieldPath, change: Change) -> Bool {
  free.get(path) is some(changes) and changes.has(change)
}

pub spec fn FieldPath.is_inside(self, outer: FieldPath) -> Bool {
  @is_within(outer) and @steps.size > outer.steps.size
}

// The position is one step inside `outer`.
pub spec fn FieldPath.is_child_of(self, outer: FieldPath) -> Bool {
  @steps.size > 0 and @parent() == outer
}

pub spec fn Schema.has_child_of(self, outer: FieldPath) -> Bool {
  any child, _ in @slots { child.is_child_of(outer) }
}

// The position is sent, or is a field or a case that could be added to what is.
pub spec fn Schema.has_room_for(self, path: FieldPath) -> Bool { has_place_in(@slots, path) }

pub spec fn Schema.sends_variant_at(self, path: FieldPath) -> Bool {
  @slots.get(path) is some(slot) and slot.kind is :variant(_)
}

pub spec fn Schema.lacks_case(self, path: FieldPath, name: Text) -> Bool {
  @slots.get(path) is some(slot) and slot.kind is :variant(sent) and not sent.has(name)
}

// The consumer reads the case `name` of the variant at `path`, or reads inside it.
pub spec fn consumer_enters(declared: [Read], path: FieldPath, name: Text) -> Bool {
  any one in declared { one.path.enters(path, name) }
}

pub spec fn anybody_enters(consumers: Map<Text, List<Read>>, path: FieldPath, name: Text) -> Bool {
  any _, declared in consumers { consumer_enters(declared, path, name) }
}

// If there's a variant at this position, it's free to gain a case.
pub spec fn is_open_to_cases(
  free: Map<FieldPath, List<Change>>,
  schema: Schema,
  path: FieldPath,
) -> Bool {
  not schema.sends_variant_at(path) or is_listed(free, path, :add_variant)
}

// Some consumer needs this field to be there, or needs a particular type at this position.
pub spec fn Registry.relies_on(self, path: FieldPath) -> Bool {
  any consumer: Text {
    any one in @reads_of(consumer) { one.demands(path) or not one.accepts(path, :anything) }
  }
}

pub spec fn Registry.relies_on_child_of(self, schema: Schema, outer: FieldPath) -> Bool {
  any child: FieldPath {
    child.is_child_of(outer) and schema.has_room_for(child) and @relies_on(child)
  }
}

// A consumer reads this field, or something inside it, and none of its reads needs it to be there.
pub spec fn can_do_without(declared: [Read], path: FieldPath) -> Bool {
  (any one in declared { one.visits(path) }) and every one in declared { not one.demands(path) }
}

pub spec fn is_named(
  by_field: Map<FieldPath, List<Text>>,
  path: FieldPath,
  consumer: Text,
) -> Bool {
  by_field.get(path) is some(names) and names.has(consumer)
}

// The names are sorted, and none is repeated.
pub spec fn is_ascending(names: [Text]) -> Bool {
  every at in 1..names.size { names[at - 1] < names[at] }
}

// One thing that a consumer can lose without breaking. A notice tells of one loss or of several.
pub spec type Loss =
  | whole_position       // A field or a case that it reads is never sent.
  | fallback_name(Text)  // This value or case goes to its fallback.
  | unknown_text         // Any text that it doesn't know goes to its fallback.
  | lost_name(Text)      // It lists this value or case, which is no longer sent.

pub spec fn Read.suffers(self, loss: Loss, schema: Schema, path: FieldPath) -> Bool {
  opaque

  slot = schema.slots.get(path)
    else return loss is :whole_position
      and @visits(path)
      and path.steps.size > 0
      and has_place_in(schema.slots, path)

  @path == path and match (loss, @understands, slot.kind) {
    (:unknown_text, :values_or_other(_), :text) => true
    (:fallback_name(name), :values_or_other(known), :values(sent))
      | (:fallback_name(name), :cases_or_other(known), :variant(sent)) =>
        sent.has(name) and not known.has(name)
    else => false
  }
}

// One of a consumer's reads suffers the loss. A case that one read enters isn't lost to another.
pub spec fn consumer_suffers(
  declared: [Read],
  loss: Loss,
  schema: Schema,
  path: FieldPath,
) -> Bool {
  not (loss is :fallback_name(name) and consumer_enters(declared, path, name))
    and any one in declared { one.suffers(loss, schema, path) }
}

pub spec fn Notice.tells_of(self, loss: Loss) -> Bool {
  match self {
    :never_sent => loss is :whole_position
    :falls_back(names) => loss is :fallback_name(name) and names.has(name)
    :open_text => loss is :unknown_text
    :no_longer_gets(names) => loss is :lost_name(name) and names.has(name)
  }
}

// One of the consumer's notices at this position tells of the loss.
pub spec fn has_notice(
  notices: ByField<Notice>,
  path: FieldPath,
  consumer: Text,
  loss: Loss,
) -> Bool {
  entry_at(notices, path, consumer) is some(found) and any notice in found { notice.tells_of(loss) }
}
