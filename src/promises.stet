// What a producer can promise about one position, and how two promises combine.

part of fieldneeds

// What may be sent at a position. `variant` allows any cases, and `cases` only those that it names.
// `nothing` is what's left when expectations conflict.
pub type Allowed =
  | anything
  | boolean
  | integer
  | number
  | text
  | values(Names)
  | record
  | list
  | map
  | variant
  | cases(Names)
  | nothing

pub fn Allowed.admits(self, kind: Kind) -> Bool {
  match self {
    :anything => true
    :boolean => kind is :boolean
    :integer => kind is :integer
    :number => kind is :integer | :number
    :text => kind is :text | :values(_)
    :values(known) => kind is :values(sent) and known.has_all(sent)
    :record => kind is :record
    :list => kind is :list
    :map => kind is :map
    :variant => kind is :variant(_)
    :cases(known) => kind is :variant(sent) and known.has_all(sent)
    :nothing => false
  }
}

// Keeps just what both allow. It works in place, since a long list of names can meet many reads.
fn Allowed.narrow(edit self, other: Allowed) {
  claim every kind: Kind {
    @admits(kind) == ((old self).admits(kind) and other.admits(kind))
  }

  self = match (self, other) {
    (:anything, _) | (:number, :integer) | (:text, :values(_)) | (:variant, :cases(_)) => other
    (_, :anything) | (:integer, :number) | (:values(_), :text) | (:cases(_), :variant) => return
    (:values(ours), :values(theirs)) => only_values(ours.intersection(theirs))
    (:cases(ours), :cases(theirs)) => only_cases(ours.intersection(theirs))
    else => if self == other { return } else { :nothing }
  }
}

fn only_values(take names: Set<Text>) -> Allowed {
  if names.is_empty() { :nothing } else { :values(names) }
}

fn only_cases(take names: Set<Text>) -> Allowed {
  if names.is_empty() { :nothing } else { :cases(names) }
}

// A required field has to be there whenever the record around it is. `allowed` only applies to what
// is sent, so a field that isn't required can always be left out.
pub data Promise { is_required: Bool = false, allowed: Allowed = :anything }

pub fn Promise.is_empty(self) -> Bool { not @is_required and @allowed is :anything }

// The least that keeps both promises.
pub fn Promise.joined_with(self, other: Promise) -> Promise {
  claim result.is_required == (@is_required or other.is_required)
  claim every kind: Kind {
    result.allowed.admits(kind) == (@allowed.admits(kind) and other.allowed.admits(kind))
  }

  var joined = copy self
  joined.join(other)
  joined
}

fn Promise.join(edit self, other: Promise) {
  @is_required = @is_required or other.is_required
  @allowed.narrow(other.allowed)
}
