import fieldneeds { Allowed, Kind, Names, Promise }

fn names(letters: Str) -> Names { Set.of(letters.char_list().map(letter => "{letter}")) }

fn all_kinds() -> List<Kind> {
  var kinds: List<Kind> = [:anything, :boolean, :integer, :number, :text, :record, :list, :map]
  for letters in ["a", "b", "ab", "bc", "abc"] {
    kinds.push(:values(names(letters)))
    kinds.push(:variant(names(letters)))
  }

  kinds
}

fn all_allowed() -> List<Allowed> {
  var all: List<Allowed> = [
    :anything,
    :boolean,
    :integer,
    :number,
    :text,
    :record,
    :list,
    :map,
    :variant,
    :nothing,
  ]
  for letters in ["a", "ab", "bc"] {
    all.push(:values(names(letters)))
    all.push(:cases(names(letters)))
  }

  all
}

fn joined(a: Allowed, b: Allowed) -> Allowed {
  Promise { allowed: a }.joined_with(Promise { allowed: b }).allowed
}

test "an integer is a number, and an enumeration is text, but not the other way around" {
  expect Allowed.number.admits(:integer) and not Allowed.integer.admits(:number)
  expect Allowed.text.admits(:values(names("a"))) and not Allowed.values(names("a")).admits(:text)
}

test "a joined promise admits just what both do, and is `nothing` if there's no such kind" {
  for a in all_allowed() {
    for b in all_allowed() {
      both = joined(a, b)
      expect both == joined(b, a)
      expect all_kinds().all(kind => both.admits(kind) == (a.admits(kind) and b.admits(kind)))
      expect (both is :nothing) == not all_kinds().any(kind => both.admits(kind))
    }
  }
}

test "a field is required if either promise requires it" (a: Bool, b: Bool) {
  expect Promise { is_required: a }.joined_with(Promise { is_required: b }).is_required == (a or b)
}
