// Terms for how one position relates to another.

part of fieldneeds

pub spec fn FieldPath.parent(self) -> FieldPath {
  FieldPath { steps: @steps[..max(@steps.size - 1, 0)] }
}

pub spec fn FieldPath.is_within(self, outer: FieldPath) -> Bool { outer.steps.is_prefix_of(@steps) }

pub spec fn FieldPath.is_inside(self, outer: FieldPath) -> Bool {
  @is_within(outer) and @steps.size > outer.steps.size
}

// The position is one step inside `outer`.
pub spec fn FieldPath.is_child_of(self, outer: FieldPath) -> Bool {
  @steps.size > 0 and @parent() == outer
}

// The path leads into the case `name` of the variant at `position`.
pub spec fn FieldPath.enters(self, position: FieldPath, name: Text) -> Bool {
  @is_within(position)
    and @steps.get(position.steps.size) is some(:case(entered))
    and entered == name
}
