fn name(before: Effect = :label, after: Effect = :label) -> Found {
  nowhere = Span { start: 0, end: 0 }
  Found { name: nowhere, extent: nowhere, before, after }
}

// Returns the stance of each name, and then that of their pairing.
fn joined(names: [Found], is_declared: Bool = false) -> List<Stance> {
  effect = combined(names[0].before, names[names.size - 1].after)
  ends = Ends { effect, names: Span { start: 0, end: names.size } }
  stances = stances_of(names, [ends].filter(_ => is_declared))
  stances + [ends.stance(names, stances)]
}

expect joined([name(:variant), name()], each(false, true)) == [:stated, :stated, :stated]

// At an end, it covers the pairing. It covers the other names too if the pairing is declared.
expect joined([name(:denial), name()]) == [:denied, :guessed, :denied_as_a_whole]
expect joined([name(:denial), name()], true) == [:denied, :denied, :denied]
expect joined([name(), name(after: :mention)]) == [:guessed, :mentioned, :mentioned]
expect joined([name(), name(after: :mention)], true) == [:mentioned, :mentioned, :mentioned]

// In the middle, it leaves the names behind it alone.
expect joined([name(), name(:denial), name()], each(false, true))
  == [:stated, :denied, :guessed, :guessed]

expect joined([name(), name(after: :mention), name()], each(false, true))
  == [:guessed, :mentioned, :stated, :guessed]

expect joined([name(:denial), name(:denial)], each(false, true)) == [:denied, :denied, :denied]

// A further qualifier leaves a denied pairing in doubt, whichever name it's on.
expect joined([name(:denial), name(:variant)], true) == [:denied, :guessed, :guessed]
expect joined([name(:doubt), name()], true) == [:guessed, :guessed, :guessed]
