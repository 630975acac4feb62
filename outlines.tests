import ./rules { Rule }

fn sample() -> Vocabulary {
  tags: List<Text> = ["A", "B", "A/B", "Y/N", "Powers", "No Powers", "Young A", "A Jr.", "Young Y"]
  Vocabulary.compile(
    tags.map(tag => Rule.tag(tag)) + [
      :pairing("A/B", :romantic, ["A", "B"]),
      :qualifier("#", :before, :label),
      :qualifier("Young", :before, :variant),
      :qualifier("Implied/Referenced", :before, :mention),
      :qualifier("No", :before, :denial),
      :qualifier("Jr.", :after, :variant),
    ]
  )
}

// Writes each outline with "+" between a group's members, and ";" between the groups.
fn sketch(wording: Str) -> List<Text> {
  scan = Scan.of(sample(), wording) else return []
  outlines = outlines_of(sample(), scan)
  if not are_qualified(outlines) { return [] }
  outlines.map(outline => {
    groups =
      outline.groups.map(group => group.members.map(found => scan.text_of(found.name)).join(" + "))
    groups.join("; ")
  })
}

expect sketch(each("A", "No Powers", "No Powers/B", "No", "No/B", "Implied/Referenced")) == []

expect sketch("#No Powers") == ["No Powers"]
expect sketch("#B//OC Jr. & & No B") == ["B + OC; ; B"]
expect sketch("OC/Implied/Referenced Y/N Jr./B") == ["OC + Y/N + B"]

// A pairing's name is kept whole just where it would be without its qualifiers.
expect sketch("#A/B") == ["A/B"]
expect sketch("OC & No A/B Jr.") == ["OC; A/B"]
expect sketch("#A/B/OC") == ["A + B + OC"]

expect sketch("Young A Jr./B") == ["Young A + B", "A Jr. + B"]
expect sketch("Young A Jr./".repeat(4)).size == 8
expect sketch("/Young A Jr.".repeat(4)).all(outline => outline.ends_with("Young A + A Jr."))

test "a name within another's qualified wording counts, and keeps its own words" {
  scan = Scan.of(sample(), "#Young Y/N/B") else panic("it has some")
  [outline] = outlines_of(sample(), scan) else panic("it has one")
  expect outline.names.map(found => scan.text_of(found.name)) == ["Young Y", "Y/N", "B"]
  expect scan.text_without(scan.whole(), outline.qualifiers) == "Young Y/N/B"
  expect sketch("#Young Y/N/B") == ["Y/N + B"]
}

test "leaving qualifiers out keeps the spaces around a sign, and runs no words together" {
  scan = Scan.of(sample(), "# No#B Jr. / # OC") else panic("it has some")
  all = outlines_of(sample(), scan)[0].qualifiers
  expect scan.text_without(scan.whole(), all) == "B / OC"
  expect scan.text_without(scan.whole(), all.filter(each => each.kind is :label)) == "No B Jr. / OC"
}
