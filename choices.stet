// Decides whether the names in a typed pairing can stand for all of a pairing's members at once.
//
// Each name is a "place", which is the set of characters that it could mean. Trying every choice
// would take exponential time, so this is the usual search for a bipartite matching.

part proofs/choices

// `choice` has one character from each place.
pub spec fn is_choice(places: [Set<Text>], choice: [Text]) -> Bool {
  choice.size == places.size and every at in 0..places.size { places[at].has(choice[at]) }
}

pub spec fn are_same_people(first: [Text], second: [Text]) -> Bool {
  (every each in first { second.has(each) }) and every each in second { first.has(each) }
}

// Returns whether picking one character from each place can give these members, and nobody else.
pub fn can_choose(places: [Set<Text>], members: [Text]) -> Bool {
  claim result
    == any goal: List<Text> { is_choice(places, goal) and are_same_people(goal, members) }

  var choice = List<Text>()
  for at, place in places {
    invariant is_choice(places[..at], choice) and every each in choice { members.has(each) }

    member = members.first_where(each => place.has(each)) else return false
    choice.push(member)
  }

  for at, member in members {
    invariant is_choice(places, choice) and every each in choice { members.has(each) }

    // Making room for one member never puts out an earlier one.
    invariant every done in members[..at] { choice.has(done) }

    if choice.has(member) { continue }
    var tried = Set<Int>()
    if not make_room(places, member, edit choice, edit tried) {
      prove every goal: List<Text> {
        not (is_choice(places, goal) and are_same_people(goal, members))
      } by {
        too_few_places(places, member, choice, tried, goal, members)
      }

      return false
    }
  }

  // This is the `goal` that the claim says there is.
  prove is_choice(places, choice) and are_same_people(choice, members)
  true
}

// Gives `member` a place that hasn't been tried, and moves others along so that nobody is lost.
fn make_room(
  places: [Set<Text>],
  member: Text,
  edit choice: List<Text>,
  edit tried: Set<Int>,
) -> Bool {
  proved require is_choice(places, choice)
  claim is_choice(places, choice)
  claim if result { has_moved_in(member, old choice, choice, old tried) }
  claim if not result {
    choice == old choice
      and has_tried_all(places, member, tried)
      and are_dead_ends(places, choice, old tried, tried)
  }

  for at, place in places {
    invariant choice == old choice and has_tried_all(places[..at], member, tried)
    invariant are_dead_ends(places, choice, old tried, tried)

    if tried.has(at) or not place.has(member) { continue }
    tried.add(at)
    holder = copy choice[at]
    if is_repeated(choice, at) or make_room(places, holder, edit choice, edit tried) {
      choice[at] = member
      return true
    }
  }

  false
}

fn is_repeated(choice: [Text], at: Int) -> Bool {
  require 0 <= at < choice.size
  claim result == any other in 0..choice.size { other != at and choice[other] == choice[at] }

  choice[..at].has(choice[at]) or choice[at + 1..].has(choice[at])
}
