// The cases that consumers enter, which means that they read them or read inside them.

part of fieldneeds

// By the path of their variant.
type EnteredCases = Map<FieldPath, Set<Text>>

spec fn is_entered(entered: EnteredCases, path: FieldPath, name: Text) -> Bool {
  entered.get(path) is some(cases) and cases.has(name)
}

fn entered_cases(declared: [Read]) -> EnteredCases {
  claim every path: FieldPath, name: Text {
    is_entered(result, path, name) == consumer_enters(declared, path, name)
  }

  var entered: EnteredCases = Map()
  add_entered_cases(edit entered, declared)
  entered
}

fn add_entered_cases(edit entered: EnteredCases, declared: [Read]) {
  claim every path: FieldPath, name: Text {
    is_entered(entered, path, name)
      == (is_entered(old entered, path, name) or consumer_enters(declared, path, name))
  }

  for one in declared {
    spec before = entered
    for depth, step in one.path.steps {
      invariant every path: FieldPath, name: Text {
        is_entered(entered, path, name)
          == (is_entered(before, path, name)
            or (path.steps.size < depth and one.path.enters(path, name)))
      }

      if step is :case(name) {
        entered.get_or_insert(one.path.first_steps(depth), Set()).add(name)
      }
    }
  }
}
