fn typed(wording: Str) -> List<Text> {
  Atoms.of(wording).all.map(atom => copy wording[atom.start..atom.end])
}

expect typed(" #TW:mcd-free  2x ") == ["#", "TW", ":", "mcd", "-", "free", "2x"]
expect typed(" \u{200b} ") == []

// Neither an invisible character, an accent nor another form of a letter ends a word.
expect typed(each("past\u{200b}MCD", "Noe\u{301}l", "ＮｏMCD", "ⓝⓞMCD", "नहींमौत", "no²")).size == 1
expect typed("⚠\u{fe0f}MCD") == ["⚠\u{fe0f}", "MCD"]

expect Atoms.of("A\u{ff0f}B (C/D) & E").all.filter_map(atom => atom.sign) == [:romantic, :platonic]

test "a run of atoms has the key of its wording" (wording: Text) {
  atoms = Atoms.of(wording)
  expect atoms.key == key_of(wording)
  for start, first in atoms.all {
    for count, last in atoms.all[start..].first_items(4) {
      expect atoms.key_between(start, start + count + 1) == key_of(wording[first.start..last.end])
    }
  }
}

test "no character changes its key by being beside a letter, a sign or a space" {
  set_time_limit(120s)
  for code in u32(0)..0x20000 {
    c = Char.of(code) else continue
    wording = "{c}e{c}/{c} {c}{c}<{c}Σ"
    expect Atoms.of(wording).key == key_of(wording)
  }
}
