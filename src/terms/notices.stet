// Terms for what a consumer loses without breaking, and for the notices that tell of it.

part of fieldneeds

// One thing that a consumer can lose without breaking. A notice tells of one loss or of several.
pub spec type Loss =
  | whole_position       // A field or a case that it reads is never sent.
  | fallback_name(Text)  // This value or case goes to its fallback.
  | unknown_text         // Any text that it doesn't know goes to its fallback.
  | lost_name(Text)      // It lists this value or case, which is no longer sent.

pub spec fn Read.suffers(self, loss: Loss, schema: Schema, path: FieldPath) -> Bool {
  opaque

  slot = schema.slots.get(path)
    else return loss is :whole_position
      and @visits(path)
      and path.steps.size > 0
      and has_place_in(schema.slots, path)

  @path == path and match (loss, @understands, slot.kind) {
    (:unknown_text, :values_or_other(_), :text) => true
    (:fallback_name(name), :values_or_other(known), :values(sent))
      | (:fallback_name(name), :cases_or_other(known), :variant(sent)) =>
        sent.has(name) and not known.has(name)
    else => false
  }
}

// One of a consumer's reads suffers the loss. A case that one read enters isn't lost to another.
pub spec fn consumer_suffers(
  declared: [Read],
  loss: Loss,
  schema: Schema,
  path: FieldPath,
) -> Bool {
  not (loss is :fallback_name(name) and consumer_enters(declared, path, name))
    and any one in declared { one.suffers(loss, schema, path) }
}

pub spec fn Notice.tells_of(self, loss: Loss) -> Bool {
  match self {
    :never_sent => loss is :whole_position
    :falls_back(names) => loss is :fallback_name(name) and names.has(name)
    :open_text => loss is :unknown_text
    :no_longer_gets(names) => loss is :lost_name(name) and names.has(name)
  }
}

spec fn some_notice_tells_of(notices: [Notice], loss: Loss) -> Bool {
  any notice in notices { notice.tells_of(loss) }
}

// One of the consumer's notices at this position tells of the loss.
pub spec fn has_notice(
  notices: ByField<Notice>,
  path: FieldPath,
  consumer: Text,
  loss: Loss,
) -> Bool {
  entry_at(notices, path, consumer) is some(found) and any notice in found { notice.tells_of(loss) }
}

// The consumer had a notice for this loss. One for any unknown text warns of each fallback name.
pub spec fn was_warned_of(
  notices: ByField<Notice>,
  path: FieldPath,
  consumer: Text,
  loss: Loss,
) -> Bool {
  has_notice(notices, path, consumer, loss)
    or (loss is :fallback_name(_) and has_notice(notices, path, consumer, :unknown_text))
}
