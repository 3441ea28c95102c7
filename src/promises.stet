// What a producer can promise about one position, and how two promises combine.

part of fieldneeds

// What may be sent at a position. `variant` allows any cases, and `cases` only those that it names.
// `nothing` is what's left when expectations conflict.
pub type Allowed =
  | anything
  | boolean
  | integer
  | number
  | text
  | values(Names)
  | record
  | list
  | map
  | variant
  | cases(Names)
  | nothing

pub fn Allowed.admits(self, kind: Kind) -> Bool {
  match self {
    :anything => true
    :boolean => kind is :boolean
    :integer => kind is :integer
    :number => kind is :integer | :number
    :text => kind is :text | :values(_)
    :values(known) => kind is :values(sent) and known.has_all(sent)
    :record => kind is :record
    :list => kind is :list
    :map => kind is :map
    :variant => kind is :variant(_)
    :cases(known) => kind is :variant(sent) and known.has_all(sent)
    :nothing => false
  }
}

// Allows just what both allow.
fn Allowed.narrowed_by(self, other: Allowed) -> Allowed {
  claim every kind: Kind {
    result.admits(kind) == (@admits(kind) and other.admits(kind))
  }

  match (self, other) {
    (:anything, _) | (:number, :integer) | (:text, :values(_)) | (:variant, :cases(_)) => other
    (_, :anything) | (:integer, :number) | (:values(_), :text) | (:cases(_), :variant) => self
    (:values(ours), :values(theirs)) => only_values(ours.intersection(theirs))
    (:cases(ours), :cases(theirs)) => only_cases(ours.intersection(theirs))
    else => if self == other { self } else { :nothing }
  }
}

fn only_values(take names: Set<Text>) -> Allowed {
  if names.is_empty() { :nothing } else { :values(names) }
}

fn only_cases(take names: Set<Text>) -> Allowed {
  if names.is_empty() { :nothing } else { :cases(names) }
}

// A required field has to be there whenever the record around it is. `allowed` only applies to what
// is sent, so a field that isn't required can always be left out.
pub data Promise { is_required: Bool = false, allowed: Allowed = :anything }

pub fn Promise.is_empty(self) -> Bool { not @is_required and @allowed is :anything }

// The least that keeps both promises.
pub fn Promise.joined_with(self, other: Promise) -> Promise {
  Promise {
    is_required: @is_required or other.is_required,
    allowed: @allowed.narrowed_by(other.allowed),
  }
}
