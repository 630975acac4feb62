// The rules that the examples are tried against. A test that needs more adds them with `plus`.

import ../../rules { Rule }
import ./answers { Archive }

pub const no_rules = Archive { rules: [] }

const common = Archive {
  rules: [
    :tag("Angst"),
    :tag("Death"),
    :tag("Suicide"),
    :broader("Suicide", "Death"),
    :tag("Sexual Violence"),
    :tag("Rape/Non-Con"),
    :synonym("Noncon", "Rape/Non-Con"),
    :broader("Rape/Non-Con", "Sexual Violence"),

    :tag("Harry Potter"),
    :tag("Draco Malfoy"),
    :tag("Ron Weasley"),
    :synonym("Harry", "Harry Potter"),
    :synonym("Draco", "Draco Malfoy"),
    :synonym("Ron", "Ron Weasley"),
    :tag("Drarry"),
    :pairing("Drarry", :romantic, ["Harry Potter", "Draco Malfoy"]),
  ],
}

const usual_qualifiers: List<Rule> = [
  :qualifier("tw:", :before, :label),
  :qualifier("Dark!", :before, :variant),
  :qualifier("past", :before, :variant),
  :qualifier("Graphic", :before, :variant),
  :qualifier("Implied/Referenced", :before, :mention),
  :qualifier("(mentioned)", :after, :mention),
  :qualifier("No", :before, :denial),
]

// It has several worlds, names that depend on them, and no qualifiers.
pub const plain = common.plus([
  :tag("Major Character Death"),
  :synonym("MCD", "Major Character Death"),
  :broader("Major Character Death", "Death"),
  :tag("Self-Harm"),
  :tag("Hawai'i"),
  :tag("Hurt/Comfort"),
  :tag("Dungeons & Dragons"),
  :tag("Reader"),
  :synonym("Y/N", "Reader"),

  :tag("Batman"),
  :tag("Teen Titans"),
  :tag("Dick Grayson"),
  :tag("Starfire"),
  :tag("Raven (Titans)"),
  :broader("Starfire", "Teen Titans"),

  :tag("Stranger Things"),
  :tag("Robin Buckley"),
  :tag("Nancy Wheeler"),
  :tag("Steve Harrington"),
  :tag("Eddie Munson"),
  :broader("Robin Buckley", "Stranger Things"),
  :broader("Nancy Wheeler", "Stranger Things"),
  :broader("Steve Harrington", "Stranger Things"),
  :broader("Eddie Munson", "Stranger Things"),
  :tag("Nancy Wheeler/Robin Buckley"),
  :pairing("Nancy Wheeler/Robin Buckley", :romantic, ["Nancy Wheeler", "Robin Buckley"]),
  :synonym("Ronance", "Nancy Wheeler/Robin Buckley"),

  :tag("Marvel"),
  :tag("Steve Rogers"),
  :tag("Bucky Barnes"),
  :synonym("Bucky", "Bucky Barnes"),
  :synonym(`James "Bucky" Barnes`, "Bucky Barnes"),
  :tag("Mystique"),
  :broader("Mystique", "Marvel"),
  :tag("Mystique/Reader"),
  :pairing("Mystique/Reader", :romantic, ["Mystique", "Reader"]),

  :meaning("Robin", "Batman", "Dick Grayson"),
  :meaning("Robin", "Teen Titans", "Dick Grayson"),
  :meaning("Robin", "Stranger Things", "Robin Buckley"),
  :meaning("Steve", "Stranger Things", "Steve Harrington"),
  :meaning("Steve", "Marvel", "Steve Rogers"),
  :meaning("Kory", "Batman", "Starfire"),
  :meaning("Raven", "Teen Titans", "Raven (Titans)"),
  :meaning("Raven", "Marvel", "Mystique"),
  :meaning("Nance", "Marvel", "Nancy Wheeler"),
])

// It has more known names that a longer tag can cut up or swallow.
pub const signed = plain.plus([
  :synonym("H/D", "Drarry"),
  :synonym("Harry/Draco", "Drarry"),
  :tag("OC"),
  :tag("Steve Rogers/OC"),
  :tag("Trio"),
  :pairing("Trio", :romantic, ["Steve Rogers", "OC", "Bucky Barnes"]),
])

// It has each kind of qualifier.
pub const qualified = plain.plus(usual_qualifiers).plus([
  :qualifier("#", :before, :label),
  :qualifier("-free", :after, :denial),
  :tag("Violence"),
  :tag("Powers"),
  :tag("No Powers"),
  :synonym("Non-Con", "Rape/Non-Con"),
])

// Its known names have its qualifiers' words in them.
pub const lookalikes = common.plus(usual_qualifiers).plus([
  :qualifier("Mentioned/Implied", :before, :mention),
  :qualifier("Non-", :before, :denial),
  :tag("Hurt/No Comfort"),
  :tag("Past Abuse/Trauma"),
  :tag("Referenced Suicide"),
  :tag("Implied Character Death"),
  :broader("Implied Character Death", "Death"),
  :tag("Dark!Harry"),
  :broader("Dark!Harry", "Harry Potter"),

  :tag("Steve"),
  :tag("OC"),
  :tag("Threesome"),
  :tag("Steve/OC/OC"),
  :broader("Steve/OC/OC", "Steve"),
  :broader("Steve/OC/OC", "OC"),
  :broader("Steve/OC/OC", "Threesome"),
])

// What "MCD", "Noncon", "Drarry" and "Robin" come to.
pub const deaths: List<Text> = ["Death", "Major Character Death"]
pub const noncon: List<Text> = ["Rape/Non-Con", "Sexual Violence"]
pub const drarry: List<Text> = ["Draco Malfoy", "Drarry", "Harry Potter"]
pub const robins: List<Text> = ["Dick Grayson", "Robin Buckley"]
