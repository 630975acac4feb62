const cast: List<Text> = ["A", "B", "C", "D"]

fn subset(bits: Int) -> List<Text> {
  var members = List<Text>()
  for at, member in cast {
    if (bits >> at) % 2 == 1 { members.push(member) }
  }

  members
}

fn some_choice_gives(places: [Set<Text>], chosen: [Text], members: [Text]) -> Bool {
  place = places.get(chosen.size) else return Set.of(chosen) == Set.of(members)
  place.any(each => some_choice_gives(places, chosen + [each], members))
}

test "agrees with trying every choice, for up to four places" {
  set_time_limit(120s)
  for count in 0..=4 {
    for code in 0..16.pow(count) {
      places = List.filled_by(count, at => Set.of(subset(code / 16.pow(at) % 16)))
      for members in [cast[..2], cast[..3], cast[..]] {
        expect can_choose(places, members) == some_choice_gives(places, [], members)
      }
    }
  }
}

test "a crowd that's one place short is refused without trying every choice" {
  members = List.filled_by(40, at => "{at}")
  var places = List.filled(39, Set.of(members))
  expect not can_choose(places, members)
  places.push(Set.of(["0"]))
  expect can_choose(places, members)
}
