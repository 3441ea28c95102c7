// Promises, reports and comparisons in words, for a person to read.

part of fieldneeds

// Names come from other teams, so any that could be mistaken for the text around it is quoted.
fn listed(names: [Text]) -> Text { names.sorted().map(name => written_name(name)).join(", ") }

Kind is Shown {
  fn text(self) -> Text { "{@type_name()}" }
}

TypeName is Shown {
  fn text(self) -> Text {
    match self {
      :anything => "anything"
      :boolean => "a boolean"
      :integer => "an integer"
      :number => "a number"
      :text => "text"
      :enumeration => "an enumeration"
      :record => "a record"
      :list => "a list"
      :map => "a map"
      :variant => "a variant"
    }
  }
}

Allowed is Shown {
  fn text(self) -> Text {
    match self {
      :anything => "anything"
      :boolean => "a boolean"
      :integer => "an integer"
      :number => "a number"
      :text => "text"
      :values(names) => "a value among ({listed(names.keys())})"
      :record => "a record"
      :list => "a list"
      :map => "a map"
      :variant => "a variant"
      :cases(names) => "a case among ({listed(names.keys())})"
      :nothing => "something impossible (the expectations conflict)"
    }
  }
}

Promise is Shown {
  fn text(self) -> Text {
    if @is_required { "always sent, as {@allowed}" } else { "if sent, {@allowed}" }
  }
}

Obligation is Shown {
  fn text(self) -> Text { "{@promise}, for {listed(@owed_to)}" }
}

Reason is Shown {
  fn text(self) -> Text {
    match self {
      :missing => "needs it, but it's never sent"
      :optional => "needs it, but it may be left out"
      :wrong_kind(sent, allowed) => "needs {allowed}, but may get {sent}"
      :unknown_names(names) => "has no fallback for {listed(names)}"
    }
  }
}

Notice is Shown {
  fn text(self) -> Text {
    match self {
      :never_sent => "reads it, but would never get it"
      :falls_back(names) => "would fall back for {listed(names)}"
      :open_text => "would fall back for any text that it doesn't know"
      :no_longer_gets(names) => "would no longer get {listed(names)}"
    }
  }
}

Change is Shown {
  fn text(self) -> Text { @name.replace("_", " ") }
}

Difference is Shown {
  fn text(self) -> Text {
    match self {
      :added => "added"
      :removed => "removed"
      :made_optional => "made optional"
      :made_required => "made required"
      :type_changed(was, now) => "type changed from {was} to {now}"
      :gains(name) => "gains {written_name(name)}"
      :drops(name) => "drops {written_name(name)}"
    }
  }
}

// The lines are sorted, so the text doesn't depend on the order in which consumers were declared.
Report is Shown {
  fn text(self) -> Text {
    var free = List<Text>()
    for path, changes in @free {
      if not @is_summed_up(path) { free.push(@free_line(path, changes)) }
    }

    [
      section("Breaks", consumer_lines(@breaks)),
      section("Affected, but not broken", consumer_lines(@notices)),
      section("Free to change", free),
    ].join("\n")
  }
}

// Whether the line for a field around this position speaks for it. The nearest field is enough to
// ask, since any field between it and one in `free_inside` is there too.
fn Report.is_summed_up(self, path: FieldPath) -> Bool {
  path.field_around() is some(field) and @free_inside.has(field)
}

fn Report.free_line(self, path: FieldPath, changes: [Change]) -> Text {
  described = changes.map(change => {
    if change is :remove and @still_read_by.get(path) is some(readers) {
      "{change} (still read by {listed(readers)})"
    } else if change is :add_variant and @already_read.get(path) is some(cases) {
      "{change} (already read: {listed(cases)})"
    } else {
      "{change}"
    }
  })

  ending = if @free_inside.has(path) { ", any change inside it" } else { "" }
  "{path}: {described.join(", ")}{ending}"
}

Comparison is Shown {
  fn text(self) -> Text {
    [
      section("Changes", change_lines(@changes)),
      section("New breaks", consumer_lines(@new_breaks)),
      section("Newly affected", consumer_lines(@newly_affected)),
      section("Already broken", consumer_lines(@already_broken)),
      section("Mended", mended_lines(@mended)),
    ].join("\n")
  }
}

fn change_lines(changes: Map<FieldPath, Map<Difference, List<Text>>>) -> List<Text> {
  var lines = List<Text>()
  for path, differences in changes {
    for difference, broken in differences {
      ending = if broken.is_empty() { "" } else { " (breaks {listed(broken)})" }
      lines.push("{path}: {difference}{ending}")
    }
  }

  lines
}

fn mended_lines(mended: Map<FieldPath, List<Text>>) -> List<Text> {
  var lines = List<Text>()
  for path, consumers in mended {
    for consumer in consumers { lines.push("{path}: {written_name(consumer)}") }
  }

  lines
}

fn consumer_lines<T: Shown>(by_field: ByField<T>) -> List<Text> {
  var lines = List<Text>()
  for path, consumers in by_field {
    for consumer, findings in consumers {
      for finding in findings { lines.push("{path}: {written_name(consumer)} {finding}") }
    }
  }

  lines
}

fn section(title: Str, lines: [Text]) -> Text {
  if lines.is_empty() { "{title}: none" } else { "{title}:\n  {lines.sorted().join("\n  ")}" }
}
