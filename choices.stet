// Decides whether the names in a typed pairing can stand for all of a pairing's members at once.
//
// Each name is a "place", which is the set of characters that it could mean. Trying every choice
// would take exponential time, so this is the usual search for a bipartite matching.

// Returns whether picking one character from each place can give these members, and nobody else.
pub fn can_choose(places: [Set<Text>], members: [Text]) -> Bool {
  var choice = List<Text>()
  for place in places {
    member = members.first_where(each => place.has(each)) else return false
    choice.push(member)
  }

  for member in members {
    if choice.has(member) { continue }
    var tried = Set<Int>()
    if not make_room(places, member, edit choice, edit tried) { return false }
  }

  true
}

// Gives `member` a place that hasn't been tried, and moves others along so that nobody is lost.
fn make_room(
  places: [Set<Text>],
  member: Text,
  edit choice: List<Text>,
  edit tried: Set<Int>,
) -> Bool {
  for at, place in places {
    if tried.has(at) or not place.has(member) { continue }
    tried.add(at)
    holder = copy choice[at]
    if is_repeated(choice, at) or make_room(places, holder, edit choice, edit tried) {
      choice[at] = member
      return true
    }
  }

  false
}

fn is_repeated(choice: [Text], at: Int) -> Bool {
  choice[..at].has(choice[at]) or choice[at + 1..].has(choice[at])
}
