fn sample() -> Vocabulary {
  Vocabulary.compile([
    :tag("MCD"),
    :tag("Powers"),
    :tag("No Powers"),
    :tag("really bad"),
    :tag("B/W"),
    :qualifier("#", :before, :label),
    :qualifier("tw:", :before, :label),
    :qualifier("past", :before, :variant),
    :qualifier("No", :before, :denial),
    :qualifier("not", :before, :denial),
    :qualifier("really", :before, :variant),
    :qualifier("not really", :before, :mention),
    :qualifier("w/", :before, :label),
    :qualifier("(mentioned)", :after, :mention),
    :qualifier(":)", :after, :label),
    :qualifier("on & off", :after, :variant),
  ])
}

fn scan(wording: Str) -> Scan { Scan.of(sample(), wording) else panic("it has some") }

fn known(wording: Str) -> List<(Text, Effect)> {
  scanned = scan(wording)
  scanned.known_names(sample())
    .map(found => (copy scanned.text_of(found.name), combined(found.before, found.after)))
}

fn stripped(wording: Str) -> Text {
  scanned = scan(wording)
  scanned.text_of(scanned.stripped(sample().qualifiers, scanned.whole()))
}

expect Scan.of(sample(), each("", "MCD", "pastMCD", "MCD past", "so not MCD")) is none

expect known("#TW:mcd") == [("mcd", :label)]
expect known("#No Powers") == [("No Powers", :label), ("Powers", :denial)]
expect known("No MCD(Mentioned)") == [("MCD", :doubt)]
expect known("OC/past MCD") == [("MCD", :variant)]

// The longest qualifier is taken, but not if it would cut a known name.
expect known("not really MCD") == [("MCD", :mention)]
expect known("not really bad") == [("really bad", :denial)]

expect stripped(" tw: past  spiders (mentioned) ") == "spiders"
expect stripped("not really good") == "good"

// Something has to be left.
expect stripped("#tw:") == "tw:"
expect stripped("No (mentioned)") == "No"

fn pieces(wording: Str) -> List<Text> {
  scanned = scan(wording)
  scanned.pieces().filter(piece => not piece.is_empty()).map(piece => copy scanned.text_of(piece))
}

// A sign in a qualifier splits nothing, unless the qualifier leaves no name or cuts a known one.
expect pieces("OC/# w/ w/MCD on & off & Angst") == ["OC", "# w/ w/MCD on & off", "Angst"]
expect pieces("OC/w/ & on & off") == ["OC", "w", "on", "off"]
expect pieces("#B/W/Angst") == ["#B", "W", "Angst"]
expect known("#B/W/MCD") == [("B/W", :label), ("MCD", :label)]

expect pieces("sad :(/MCD :)") == ["sad :(", "MCD :)"]
expect pieces("#Saber (Fate/Zero) (mentioned)").size == 1
