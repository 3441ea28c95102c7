// Random shapes and consumers.
import fieldneeds { Case, Field, Shape, Step, Understands }
import random { Rng }
import ./model { Access, Team, alphabet }

pub data World { shape: Shape, teams: List<Team> }

// The teams mostly read what the shape has, and sometimes stray from it.
pub fn random_world(edit rng: Rng) -> World {
  shape = random_shape(edit rng, 3)
  teams = ["x", "y", "z"].map(name => Team {
    name,
    accesses: List.filled_by(rng.below(4), _ => random_access(edit rng, shape)),
  })

  World { shape, teams }
}

pub data Proposal { current: Shape, proposed: Shape, teams: List<Team> }

// Some reads were written for the current shape, and some for the proposed one.
pub fn random_proposal(edit rng: Rng) -> Proposal {
  World { shape: current, teams: earlier } = random_world(edit rng)
  proposed = edited(edit rng, current)
  teams = earlier.map(team => Team {
    name: team.name,
    accesses: team.accesses + List.filled_by(rng.below(3), _ => random_access(edit rng, proposed)),
  })

  Proposal { current, proposed, teams }
}

// Makes changes of every sort, at any depth, and leaves the rest of the shape as it was.
fn edited(edit rng: Rng, shape: Shape) -> Shape {
  if rng.below(8) == 0 { return random_shape(edit rng, rng.below(3)) }
  match shape {
    :anything => random_shape(edit rng, rng.below(3))
    :integer | :number => if rng.below(2) == 0 { :integer } else { :number }
    :text | :values(_) => if rng.below(4) == 0 { :text } else { :values(some_names(edit rng)) }
    :list(item) => :list(edited(edit rng, item))
    :map(item) => :map(edited(edit rng, item))
    :variant(cases) => :variant(some_names(edit rng).map(name => {
      kept = cases.first_where(one => one.name == name)
        else return Case { name, payload: random_shape(edit rng, 2) }
      Case { name, payload: edited(edit rng, kept.payload) }
    }))
    :record(fields) => :record(some_names(edit rng).reversed().map(name => {
      is_optional = rng.below(3) == 0
      kept = fields.first_where(field => field.name == name)
        else return Field { name, shape: random_shape(edit rng, 2), is_optional }
      Field { name, shape: edited(edit rng, kept.shape), is_optional }
    }))
    :boolean => shape
  }
}

fn some_names(edit rng: Rng) -> List<Text> {
  chosen = 1 + rng.below(7)
  alphabet.filter(name => (chosen >> (name[0] - 'a')) % 2 == 1)
}

pub fn random_shape(edit rng: Rng, depth: Int) -> Shape {
  if depth == 0 or rng.below(depth + 2) == 0 {
    leaves: List<Shape> = [
      :anything,
      :boolean,
      :integer,
      :number,
      :text,
      :values(some_names(edit rng)),
    ]
    return leaves[rng.below(leaves.size)]
  }

  match rng.below(7) {
    0 => :list(random_shape(edit rng, depth - 1))
    1 => :map(random_shape(edit rng, depth - 1))
    2 | 3 => :variant(some_names(edit rng)
      .map(name => Case { name, payload: random_shape(edit rng, depth - 1) }))
    else => :record(some_names(edit rng).map(name => Field {
      name,
      shape: random_shape(edit rng, depth - 1),
      is_optional: rng.below(4) == 0,
    }))
  }
}

// Only requires fields, narrows types and drops names.
pub fn narrowed(edit rng: Rng, shape: Shape, keeps_anything: Bool = false) -> Shape {
  match map_parts(shape, part => narrowed(edit rng, part, keeps_anything)) {
    :anything if not keeps_anything => random_shape(edit rng, 2)
    :number => if rng.below(2) == 0 { :integer } else { :number }
    :text => if rng.below(2) == 0 { :values(some_names(edit rng)) } else { :text }
    :values(names) => :values(all_but_some(edit rng, names))
    :variant(cases) => :variant(all_but_some(edit rng, cases))
    :record(fields) => :record(fields.map(field => Field {
      ..field,
      is_optional: field.is_optional and rng.below(2) == 0,
    }))
    other => other
  }
}

// Gives each record one more field, which nobody reads.
pub fn with_unread_fields(edit rng: Rng, shape: Shape) -> Shape {
  match map_parts(shape, part => with_unread_fields(edit rng, part)) {
    :record(fields) => :record(
      fields
        + [Field { name: "new", shape: random_shape(edit rng, 1), is_optional: rng.below(2) == 0 }]
    )
    other => other
  }
}

fn all_but_some<T: Copy>(edit rng: Rng, items: [T]) -> List<T> {
  kept = items.filter(_ => rng.below(3) > 0)
  if kept.is_empty() { items } else { kept }
}

fn random_access(edit rng: Rng, root: Shape) -> Access {
  var steps = List<Step>(), may_be_absent = List<Bool>(), shape = root
  loop {
    if rng.below(10) == 0 { shape = random_shape(edit rng, 2) }
    inside = parts(shape)
    if inside.is_empty() or rng.below(5) == 0 { break }

    (step, inner) = inside[rng.below(inside.size)]
    may_be_absent.push(step is :field(_) and rng.below(2) == 0)
    steps.push(step)
    shape = inner
  }

  Access { steps, may_be_absent, understands: random_understanding(edit rng, shape) }
}

pub fn parts(shape: Shape) -> List<(Step, Shape)> {
  match shape {
    :record(fields) => fields.map(field => (Step.field(field.name), field.shape))
    :variant(cases) => cases.map(one => (Step.case(one.name), one.payload))
    :list(item) => [(:item, item)]
    :map(item) => [(:entry, item)]
    else => []
  }
}

// Replaces each shape that's one step inside this one.
fn map_parts(shape: Shape, replaced: fn(Shape) -> Shape) -> Shape {
  match shape {
    :record(fields) => :record(fields.map(field => Field { ..field, shape: replaced(field.shape) }))
    :variant(cases) => :variant(cases.map(one => Case { ..one, payload: replaced(one.payload) }))
    :list(item) => :list(replaced(item))
    :map(item) => :map(replaced(item))
    else => shape
  }
}

pub fn shape_at(shape: Shape, steps: [Step]) -> Shape {
  [step, ..] = steps else return shape
  (_, inner) = parts(shape).first_where(part => part.0 == step) else panic("no such position")
  shape_at(inner, steps[1..])
}

// The steps to each position in a shape, in the order that they're written.
pub fn positions(shape: Shape) -> List<List<Step>> {
  var found: List<List<Step>> = [[]]
  for (step, inner) in parts(shape) {
    for rest in positions(inner) { found.push([step] + rest) }
  }

  found
}

fn random_understanding(edit rng: Rng, shape: Shape) -> Understands {
  names = alphabet.filter(_ => rng.below(5) > 0)
  choices: List<Understands> = match shape {
    :boolean => [:boolean, :anything]
    :integer | :number => [:integer, :number]
    :text | :values(_) => [:text, :values(names), :values_or_other(names)]
    :variant(_) => [:cases(names), :cases_or_other(names)]
    else => [:anything]
  }

  choices[rng.below(choices.size)]
}
