//! The site's side of the job: it keeps the stories and the search index.

use std::collections::{BTreeSet, HashMap};
use stet_storytags::{exclude, exclude_allowing_mentions, resolve, stet::CallError};
use stet_storytags::{Bond, Kind, Rule, Side, Vocabulary};

/// Has `cargo test` run the example in README.md.
#[cfg(doctest)]
#[doc = include_str!("../../../README.md")]
struct Readme;

pub struct Story {
    pub title: String,
    pub tags: Vec<String>,
}

/// One tag that a reader excludes, as they typed it.
pub struct Excluded<'a> {
    pub wording: &'a str,
    pub allows_mentions: bool,
}

pub struct Archive {
    vocabulary: Vocabulary,
    stories: Vec<Story>,
    /// The positions of the stories that are filed under each term.
    index: HashMap<String, Vec<usize>>,
}

impl Archive {
    pub fn new(vocabulary: Vocabulary, stories: Vec<Story>) -> Result<Archive, CallError> {
        let index = index_of(&vocabulary, &stories)?;
        Ok(Archive { vocabulary, stories, index })
    }

    /// Starts using new rules. The index is rebuilt first, since the old one doesn't know them.
    pub fn set_vocabulary(&mut self, vocabulary: Vocabulary) -> Result<(), CallError> {
        self.index = index_of(&vocabulary, &self.stories)?;
        self.vocabulary = vocabulary;
        Ok(())
    }

    /// Returns the stories that a reader sees after excluding some tags in the ordinary way.
    pub fn browse(&self, excluded: &[&str]) -> Result<Vec<&Story>, CallError> {
        let ordinary = excluded.iter().map(|wording| Excluded { wording, allows_mentions: false });
        self.browse_without(&ordinary.collect::<Vec<_>>())
    }

    /// Returns the stories that a reader sees after excluding some tags, each in its own way.
    pub fn browse_without(&self, excluded: &[Excluded]) -> Result<Vec<&Story>, CallError> {
        let mut hidden = BTreeSet::<usize>::new();
        for Excluded { wording, allows_mentions } in excluded {
            let exclusion = if *allows_mentions {
                exclude_allowing_mentions(&self.vocabulary, wording)?
            } else {
                exclude(&self.vocabulary, wording)?
            };
            for term in exclusion.terms {
                hidden.extend(self.index.get(&term).into_iter().flatten());
            }
        }
        let numbered = self.stories.iter().enumerate();
        Ok(numbered.filter(|(at, _)| !hidden.contains(at)).map(|(_, story)| story).collect())
    }
}

fn index_of(
    vocabulary: &Vocabulary,
    stories: &[Story],
) -> Result<HashMap<String, Vec<usize>>, CallError> {
    let mut index = HashMap::<_, Vec<_>>::new();
    for (at, story) in stories.iter().enumerate() {
        for term in resolve(vocabulary, &story.tags)?.terms {
            index.entry(term).or_default().push(at);
        }
    }
    Ok(index)
}

/// A few volunteers' rules. A real site would load them from its database.
pub fn sample_rules() -> Vec<Rule> {
    let ronance = "Nancy Wheeler/Robin Buckley";
    let tags = [
        "Death",
        "Major Character Death",
        "Fluff",
        "Batman",
        "Stranger Things",
        "Dick Grayson",
        "Nancy Wheeler",
        "Robin Buckley",
        ronance,
    ];
    let synonym = |name: &str, tag: &str| Rule::Synonym { name: name.into(), tag: tag.into() };
    let broader = |tag: &str, to: &str| Rule::Broader { tag: tag.into(), broader: to.into() };
    let robin = |world: &str, tag: &str| Rule::Meaning {
        name: "Robin".into(),
        world: world.into(),
        tag: tag.into(),
    };
    let qualifier =
        |wording: &str, side, kind| Rule::Qualifier { wording: wording.into(), side, kind };

    let mut rules = Vec::from(tags.map(|tag| Rule::Tag(tag.into())));
    rules.extend([
        synonym("MCD", "Major Character Death"),
        synonym("Nancy", "Nancy Wheeler"),
        synonym("Ronance", ronance),
        broader("Major Character Death", "Death"),
        broader("Nancy Wheeler", "Stranger Things"),
        broader("Robin Buckley", "Stranger Things"),
        robin("Batman", "Dick Grayson"),
        robin("Stranger Things", "Robin Buckley"),
        Rule::Pairing {
            tag: ronance.into(),
            bond: Bond::Romantic,
            members: vec!["Nancy Wheeler".into(), "Robin Buckley".into()],
        },
        qualifier("tw:", Side::Before, Kind::Label),
        qualifier("Dark!", Side::Before, Kind::Variant),
        qualifier("Implied/Referenced", Side::Before, Kind::Mention),
        qualifier("(mentioned)", Side::After, Kind::Mention),
        qualifier("No", Side::Before, Kind::Denial),
    ]);
    rules
}

pub fn sample_stories() -> Vec<Story> {
    let story = |title: &str, tags: &[&str]| Story {
        title: title.into(),
        tags: tags.iter().map(|tag| tag.to_string()).collect(),
    };
    vec![
        story("The Last Patrol", &["batman", "Robin", "mcd", "i'm so sorry"]),
        story("Late Fees", &["robin/nancy", "fluff"]),
        story("Gotham, Indiana", &["Batman", "Stranger Things", "Robin"]),
        story("Night Off", &["Batman", "Robin", "Fluff"]),
        story("The Empty Chair", &["Robin Buckley", "MCD (mentioned)", "i'm so sorry"]),
    ]
}
