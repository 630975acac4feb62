test "differences that a reader wouldn't count are ignored" {
  expect key_of(
    each(
      "Major Character Death",
      "MAJOR CHARACTER DEATH",
      "  major \t character\u{a0}death\n",
      "Major Charac\u{200b}ter De\u{ad}ath",
      "Ｍａｊｏｒ\u{3000}Character Death",
    )
  ) == "major character death"
}

expect key_of("Hurt / Comfort") == key_of("Hurt/Comfort")
expect key_of("Dungeons & Dragons") == key_of("Dungeons&Dragons")
expect key_of("T\u{2019}Challa") == key_of("T'Challa")
expect key_of("E\u{301}owyn") == key_of("Éowyn")
expect key_of(" \u{200b} ") == ""

// Accents, punctuation and the gaps between words can tell two names apart.
expect key_of("Rose") != key_of("Rosé")
expect key_of("A/B") != key_of("A & B")
expect key_of("the rapist") != key_of("therapist")

test "spaces around a wording never matter" (wording: Text) {
  expect key_of("  {wording} ") == key_of(wording)
}

test "no character that Unicode classes as a control, a format or a space tells names apart" {
  set_time_limit(120s)

  // These few format characters are drawn, such as the Arabic number sign.
  drawn = unicode.property_ranges("Prepended_Concatenation_Mark") else panic("Unicode has it")
  for code in u32(0)..0x110000 {
    c = Char.of(code) else continue
    if unicode.category(c).label is not "Cc" | "Cf" | "Zs" | "Zl" | "Zp" { continue }
    if drawn.chunks(2).any(range => range[0] <= code <= range[1]) { continue }
    expect key_of("{c}Major{c} Death{c}") == "major death"
    expect key_of("M{c}CD") == if c.is_space() { "m cd" } else { "mcd" }
  }
}

test "just the quotes and dashes are read as plain ones, in each of their Unicode forms" {
  set_time_limit(120s)
  kinds: List<(Text, Text)> = [
    ("'", "'\u{2018}\u{2019}"),
    (`"`, "\"\u{201c}\u{201d}\u{201e}\u{201f}"),
    ("-", "-\u{2010}\u{2011}\u{2012}\u{2013}\u{2014}\u{2015}\u{2212}"),
  ]

  for code in u32(0)..0x20000 {
    c = Char.of(code) else continue
    key = key_of("a{c}b")
    usual_form = unicode.nfkc("{c}")
    for (plain, forms) in kinds { expect (key == "a{plain}b") == forms.contains(usual_form) }
  }
}

fn split(wording: Str, bond: Bond, keys: [Text] = []) -> List<Text> {
  split_at(wording, bond, Compounds.among(keys)).map(part => copy part)
}

expect split("Harry / Draco", :romantic) == ["Harry", "Draco"]
expect split("Harry/Draco & Ron", :platonic) == ["Harry/Draco", "Ron"]
expect split("魏无羡\u{ff0f}蓝忘机", :romantic) == ["魏无羡", "蓝忘机"]
expect split("/A// /B/", :romantic) == ["A", "B"]
expect split("Saber (Fate/Zero)/Iri", :romantic) == ["Saber (Fate/Zero)", "Iri"]
expect split("sad :(/Angst", :romantic) == ["sad :(", "Angst"]
expect split("happy :)/Fluff", :romantic) == ["happy :)", "Fluff"]

test "each part is a piece of the wording" (wording: Text, bond: Bond) {
  expect split(wording, bond).all(part => wording.contains(part))
}

// A sad face doesn't borrow the parenthesis that closes a later name.
expect split("sad :(/Saber (Fate/Zero)/MCD", :romantic) == ["sad :(", "Saber (Fate/Zero)", "MCD"]

// A compound is kept whole, however it's spelled, and whichever sign it has.
expect split("Steve/y \u{ff0f} n/OC", :romantic, ["y/n"]) == ["Steve", "y \u{ff0f} n", "OC"]
expect split("Steve/Y/No", :romantic, ["y/n"]) == ["Steve", "Y", "No"]
expect split("D & D/R & R", :platonic, ["d&d", "r&r"]) == []
expect split("D & D/R & R", :romantic, ["d&d", "r&r"]) == ["D & D", "R & R"]
expect split("w//OC", :romantic, ["w/"]) == ["w/", "OC"]

test "the parts are the longest runs that are compounds, and the pieces that are in none" {
  set_time_limit(120s)
  candidates: List<Text> = ["a/b", "b/a", "a/a", "a/b/a", "b/b/a/b"]
  for mask in 0..32 {
    keys =
      candidates.filter(key => (mask >> (candidates.find(key) else panic("it's one"))) % 2 == 1)
    for code in 0..64 {
      pieces = List.filled_by(6, at => if (code >> at) % 2 == 0 { "a" } else { "b" })
      var runs = List<(Int, Int)>()
      for from in 0..6 {
        for to in from + 1..=6 {
          if to == from + 1 or keys.has(pieces[from..to].join("/")) { runs.push((from, to)) }
        }
      }

      longest = runs.filter(run => runs.count(other => other.0 <= run.0 and run.1 <= other.1) == 1)
      expect split(pieces.join("/"), :romantic, keys)
        == longest.map(((from, to)) => pieces[from..to].join("/"))
    }
  }
}

test "every form of a sign or a parenthesis counts as one, and a key is its own key" {
  set_time_limit(120s)
  for code in u32(0)..0x20000 {
    c = Char.of(code) else continue
    key = key_of("{c}")
    expect key_of(key) == key
    expect (is_sign_of(:romantic, c), is_sign_of(:platonic, c)) == (key == "/", key == "&")
    expect (is_opening(c), is_closing(c)) == (key == "(", key == ")")
  }
}

// Blots out the innermost parentheses until there are none left, and cuts at the slashes that show.
fn split_slowly(wording: Str) -> List<Text> {
  var blotted = copy wording.bytes
  for close in 0..blotted.size {
    if blotted[close] != ')' { continue }
    open = blotted[..close].find_last('(') else continue
    for at in open..=close { blotted[at] = '#' }
  }

  var parts: List<Text> = [""]
  for at, byte in blotted {
    if byte == '/' { parts.push("") } else { parts[parts.size - 1].add(wording[at..at + 1]) }
  }

  parts.map(part => copy part.trim()).filter(part => parts.size > 1 and part != "")
}

test "every short wording is split as a slow model splits it" {
  set_time_limit(120s)
  letters = "a/() "
  for size in 0..=7 {
    for code in 0..letters.size.pow(size) {
      var wording = ""
      for at in 0..size {
        wording.push(letters[code / letters.size.pow(at) % letters.size])
      }

      expect split(wording, :romantic) == split_slowly(wording)
    }
  }
}
