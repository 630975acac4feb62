//! Tries the library on a few sample rules and stories.

use archive::{sample_rules, sample_stories, Archive, Excluded};
use std::{error::Error, process::ExitCode};
use stet_storytags::{exclude, resolve, Implied, Link, Vocabulary};

const ALLOW_MENTIONS: &str = "--allow-mentions";

fn main() -> Result<ExitCode, Box<dyn Error>> {
    let vocabulary = Vocabulary::compile(&sample_rules())?;
    let args: Vec<String> = std::env::args().skip(1).collect();
    match args.split_first() {
        Some((command, tags)) if command == "explain" => explain(&vocabulary, tags)?,
        Some((command, words)) if command == "without" => match parse_excluded(words) {
            Some(excluded) => browse(vocabulary, &excluded)?,
            None => return Ok(usage()),
        },
        _ => return Ok(usage()),
    }
    Ok(ExitCode::SUCCESS)
}

fn usage() -> ExitCode {
    eprintln!("usage: archive explain TAG...\n       archive without [[{ALLOW_MENTIONS}] TAG]...");
    ExitCode::from(2)
}

/// Returns `None` if a flag has no tag after it.
fn parse_excluded(words: &[String]) -> Option<Vec<Excluded<'_>>> {
    let mut excluded = Vec::new();
    let mut words = words.iter();
    while let Some(word) = words.next() {
        let allows_mentions = word == ALLOW_MENTIONS;
        let wording =
            if allows_mentions { words.next().filter(|tag| *tag != ALLOW_MENTIONS)? } else { word };
        excluded.push(Excluded { wording, allows_mentions });
    }
    Some(excluded)
}

fn explain(vocabulary: &Vocabulary, tags: &[String]) -> Result<(), Box<dyn Error>> {
    let resolution = resolve(vocabulary, tags)?;
    for implied in &resolution.implied {
        println!("{}: {}", implied.tag, reason(implied));
    }
    for mentioned in &resolution.mentioned {
        println!("mentions {}: {}", mentioned.tag, reason(mentioned));
    }
    for name in &resolution.ambiguous {
        println!("ambiguous: {:?} could be {}", name.name, name.meanings.join(" or "));
    }
    for name in &resolution.unknown {
        println!("unknown: {:?}", name.name);
    }
    Ok(())
}

fn reason(implied: &Implied) -> String {
    let steps = implied.chain.iter().map(|step| format!("{} {}", verb(&step.link), step.to));
    format!("{:?} {}", implied.chain[0].from, steps.collect::<Vec<_>>().join(" > "))
}

fn verb(link: &Link) -> String {
    match link {
        Link::Spelling => "is".into(),
        Link::Synonym => "means".into(),
        Link::Meaning { world } => format!("in {world} means"),
        Link::Part => "names".into(),
        Link::Qualifier => "qualifies".into(),
        Link::Pairing => "is the pairing".into(),
        Link::Broader => "implies".into(),
        Link::Member => "features".into(),
    }
}

fn browse(vocabulary: Vocabulary, excluded: &[Excluded]) -> Result<(), Box<dyn Error>> {
    for Excluded { wording, .. } in excluded {
        if exclude(&vocabulary, wording)?.tags.is_empty() {
            eprintln!("{wording:?} isn't a known tag, so only that wording is hidden");
        }
    }
    for story in Archive::new(vocabulary, sample_stories())?.browse_without(excluded)? {
        println!("{} [{}]", story.title, story.tags.join(", "));
    }
    Ok(())
}
