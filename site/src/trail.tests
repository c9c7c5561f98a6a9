import ./composition { Composition }
import ./verses { green }

fn worded(words: Str) -> Snapshot {
  Snapshot { village: green.start, composition: Composition { melody: "1", words } }
}

// With only three sets of words, a change often goes back to where its spell began.
type Words = one | two | three
type Call = go_to(Words, Spell?) | end_step | undo | redo | catch_up(Words)

test "a trail agrees with a plain list of what there has been" (calls: List<Call>) {
  var trail = Trail(worded("one"))
  var seen: List<Words> = [:one], at = 0

  // The spell that's going on, and the list and the place as they were when it began.
  var spell: Spell? = none, seen_at_start = copy seen, start = 0
  for call in calls {
    match call {
      :go_to(words, part_of) => {
        trail.go_to(worded(words.name), spell: part_of)
        if words != seen[at] {
          if part_of is none or part_of != spell {
            seen_at_start = seen
            start = at
          }

          spell = part_of
          is_change = words != seen_at_start[start]
          seen = if is_change { seen_at_start[..=start] + [words] } else { seen_at_start }
          at = if is_change { start + 1 } else { start }
        }
      }
      :end_step => {
        trail.end_step()
        spell = none
      }
      :undo => {
        trail.undo()
        at = max(at - 1, 0)
        spell = none
      }
      :redo => {
        trail.redo()
        at = min(at + 1, seen.size - 1)
        spell = none
      }
      :catch_up(words) => {
        trail.catch_up(worded(words.name))
        if words != seen[at] {
          seen = [words]
          at = 0
          spell = none
        }
      }
    }

    expect trail.now == worded(seen[at].name)
    expect trail.can_undo() == (at > 0) and trail.can_redo() == (at < seen.size - 1)
  }
}

test "a trail holds the last 1,000 steps" {
  var trail = Trail(worded("0"))
  for step in 1..=1005 { trail.go_to(worded("{step}")) }
  while trail.can_undo() { trail.undo() }
  expect trail.now == worded("5")
  while trail.can_redo() { trail.redo() }
  expect trail.now == worded("1005")
}

test "two snapshots are alike only if they differ in nothing but how the melody is written" {
  cases = [
    ("1:2", "O", true), ("1:3", "O", false), ("2", "O", false), ("1", "O my", false),
    ("1", "O ", false),
  ]
  for (melody, words, is_like) in cases {
    other = Snapshot { village: green.start, composition: Composition { melody, words } }
    expect worded("O").is_like(other) == is_like
  }
}
