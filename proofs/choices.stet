// Why the search for a choice only gives up when there's none.

part of choices

// `member` has a place that wasn't tried before, and everyone who had a place still has one.
spec fn has_moved_in(member: Text, before: [Text], after: [Text], tried: Set<Int>) -> Bool {
  after.size == before.size
    and (any at in 0..after.size { not tried.has(at) and after[at] == member })
    and (every at in 0..after.size {
      if tried.has(at) { after[at] == before[at] }
    })
    and (every each in before { after.has(each) })
    and every each in after { each == member or before.has(each) }
}

spec fn has_tried_all(places: [Set<Text>], member: Text, tried: Set<Int>) -> Bool {
  every at in 0..places.size {
    if places[at].has(member) { tried.has(at) }
  }
}

// Each place that was tried since `before` is its holder's only one, and they've nowhere else to
// go.
spec fn are_dead_ends(
  places: [Set<Text>],
  choice: [Text],
  before: Set<Int>,
  tried: Set<Int>,
) -> Bool {
  (every at in before { tried.has(at) }) and every at in tried {
    before.has(at)
      or (0 <= at < choice.size
        and has_tried_all(places, choice[at], tried)
        and every other in 0..choice.size { other == at or choice[other] != choice[at] })
  }
}

// The holders of the places that were tried need all of those places, which leaves none for
// `member`.
proof fn too_few_places(
  places: [Set<Text>],
  member: Text,
  choice: [Text],
  tried: Set<Int>,
  goal: [Text],
  members: [Text],
) {
  require is_choice(places, choice), not choice.has(member), members.has(member)
  require every each in choice { members.has(each) }
  require has_tried_all(places, member, tried), are_dead_ends(places, choice, Set<Int>(), tried)
  claim not (is_choice(places, goal) and are_same_people(goal, members))

  if is_choice(places, goal) and are_same_people(goal, members) {
    seats = tried.keys()
    wanted = seats.map(at => goal.get(at))
    prove every at in seats { wanted.has(choice.get(at)) }
    pigeonhole(seats, at => choice.get(at), wanted)
    prove wanted.has(member)
  }
}
