//! A large archive, and stories that are built to be slow. Run with --nocapture to see the times.

use std::time::Instant;
use stet_storytags::{exclude, exclude_allowing_mentions, resolve};
use stet_storytags::{Bond, Exclusion, Kind, Resolution, Rule, Side, Vocabulary};

fn timed<T>(what: &str, job: impl FnOnce() -> T) -> T {
    let start = Instant::now();
    let answer = job();
    println!("{what}: {:.1?}", start.elapsed());
    answer
}

fn hides(exclusion: &Exclusion, story: &Resolution) -> bool {
    exclusion.terms.iter().any(|term| story.terms.contains(term))
}

const WORLDS: usize = 1000;
const CAST: usize = 100;

fn world(w: usize) -> String {
    format!("World {w}")
}

fn character(w: usize, c: usize) -> String {
    format!("Character {c} (World {w})")
}

/// About a million rules. Ten names are shared by every world.
fn large_rules() -> Vec<Rule> {
    let mut rules = vec![Rule::Tag("Y/N".into())];
    for w in 0..WORLDS {
        rules.push(Rule::Tag(world(w)));
        for c in 0..CAST {
            let tag = character(w, c);
            rules.push(Rule::Tag(tag.clone()));
            rules.push(Rule::Broader { tag: tag.clone(), broader: world(w) });
            for n in 0..4 {
                rules.push(Rule::Synonym { name: format!("nick{n} {c} {w}"), tag: tag.clone() });
            }
            if c < 10 {
                rules.push(Rule::Meaning { name: format!("Name {c}"), world: world(w), tag });
            }
            for lead in (0..2).filter(|lead| *lead < c) {
                let members = vec![character(w, lead), character(w, c)];
                let tag = members.join("/");
                rules.push(Rule::Tag(tag.clone()));
                rules.push(Rule::Pairing { tag, bond: Bond::Romantic, members });
            }
        }
    }
    rules
}

#[test]
fn a_large_archive() {
    let rules = large_rules();
    let vocabulary = timed("a million rules", || Vocabulary::compile(&rules).unwrap());
    timed("2,000 stories of 20 tags", || {
        for w in (0..2000).map(|n| n % WORLDS) {
            let mut tags = vec!["Name 3".into(), format!("nick0 7 {w}/Name 0")];
            tags.extend((20..32).map(|c| format!("Nick1 {c} {w}")));
            tags.extend((0..6).map(|n| format!("no beta we die like men {n}")));
            let resolution = resolve(&vocabulary, &tags).unwrap();
            assert_eq!((resolution.implied.len(), resolution.ambiguous.len()), (17, 0));
        }
    });

    let open = timed("two names with 1,000 meanings each", || {
        resolve(&vocabulary, &["Name 0/Name 1".into()]).unwrap()
    });
    assert_eq!(open.possible.len(), 4 * WORLDS);

    let mut tags: Vec<String> = (0..10_000).map(|n| character(n % WORLDS, n / WORLDS)).collect();
    tags.push("Name 0/Name 1".into());
    let crossover = timed("10,000 tags", || resolve(&vocabulary, &tags).unwrap());
    assert_eq!((crossover.implied.len(), crossover.ambiguous.len()), (10_000 + WORLDS, 2));

    let crowd = timed("one tag of 1,000 names", || {
        resolve(&vocabulary, &[tags[..1000].join("/")]).unwrap()
    });
    assert_eq!(crowd.implied.len(), 2 * WORLDS);

    let echo = timed("one ambiguous name 1,000 times in a tag", || {
        resolve(&vocabulary, &[["Name 0"; 1000].join("/")]).unwrap()
    });
    assert_eq!(echo.possible.len(), 2 * WORLDS);

    let chant = timed("one couple 50,000 times in a tag", || {
        resolve(&vocabulary, &["OC/World 0 & ".repeat(50_000)]).unwrap()
    });
    assert_eq!((chant.implied.len(), chant.unknown.len()), (1, 1));

    let stutter = timed("the start of a name 100,000 times in a tag", || {
        resolve(&vocabulary, &["Y/".repeat(100_000) + "N"]).unwrap()
    });
    assert_eq!((stutter.implied.len(), stutter.unknown.len()), (1, 1));

    let essay = timed("one tag of 1 MB", || resolve(&vocabulary, &["so é (".repeat(150_000)]));
    assert_eq!(essay.unwrap().unknown.len(), 1);
}

#[test]
fn long_chains() {
    let mut rules: Vec<Rule> = (0..=1000).map(|w| Rule::Tag(world(w))).collect();
    let mut ladder = rules.clone();
    ladder.extend((0..1000).map(|w| Rule::Broader { tag: world(w), broader: world(w + 1) }));
    let vocabulary = Vocabulary::compile(&ladder).unwrap();
    let deep = timed("1,000 broader tags in a row", || resolve(&vocabulary, &[world(0)]).unwrap());
    assert_eq!(deep.implied.iter().map(|each| each.chain.len()).max(), Some(1001));

    let mut tags: Vec<String> = (0..1000).map(|w| format!("Name {w}")).collect();
    for (w, name) in tags.iter().enumerate() {
        rules.push(Rule::Meaning { name: name.clone(), world: world(w), tag: world(w + 1) });
    }
    tags.push(world(0));
    let vocabulary = Vocabulary::compile(&rules).unwrap();
    let dominoes =
        timed("1,000 names that settle in turn", || resolve(&vocabulary, &tags).unwrap());
    assert_eq!((dominoes.implied.len(), dominoes.ambiguous.len()), (1001, 0));
}

#[test]
fn wordings_that_might_mean_more() {
    let mut rules = large_rules();
    let couple = |w| format!("{}/{}", character(w, 0), character(w, 1));
    rules.extend((0..WORLDS).map(|w| Rule::Synonym { name: format!("A{w}/B{w}"), tag: couple(w) }));
    let vocabulary = Vocabulary::compile(&rules).unwrap();

    let names: Vec<String> = (0..WORLDS).map(|w| format!("A{w}/B{w}")).collect();
    let fleet = timed("1,000 short names of pairings in a tag", || {
        resolve(&vocabulary, &[names.join("/")]).unwrap()
    });
    assert_eq!((fleet.implied.len(), fleet.possible.len()), (0, 4 * WORLDS));

    let reversed: Vec<String> = (0..WORLDS).map(|w| format!("B{w}/A{w}")).collect();
    let mirror = timed("1,000 names in another order", || resolve(&vocabulary, &reversed).unwrap());
    assert_eq!(mirror.possible, fleet.possible);

    for size in [8, 9, 1000] {
        let mut names: Vec<String> = (0..size).map(|n| format!("Name {}", n % 10)).collect();
        let story = timed(&format!("{size} resolved names in a tag"), || {
            resolve(&vocabulary, &[names.join("/"), world(7)]).unwrap()
        });
        assert!(story.terms.len() < 300);

        names[3] = character(7, 3);
        let exclusion = exclude(&vocabulary, &names.join("/")).unwrap();
        assert!(hides(&exclusion, &story));
    }
}

#[test]
fn many_qualifiers() {
    let qualifier =
        |wording: &str, side, kind| Rule::Qualifier { wording: wording.into(), side, kind };
    let mut rules = large_rules();
    rules.extend((0..1000).map(|n| qualifier(&format!("Form {n}!"), Side::Before, Kind::Variant)));
    rules.extend([
        qualifier("#", Side::Before, Kind::Label),
        qualifier("#", Side::After, Kind::Label),
        qualifier("Implied/Referenced", Side::Before, Kind::Mention),
        qualifier("No", Side::Before, Kind::Denial),
        Rule::Tag("###".into()),
    ]);
    let vocabulary = Vocabulary::compile(&rules).unwrap();

    timed("2,000 stories of 20 qualified tags", || {
        for w in (0..2000).map(|n| n % WORLDS) {
            let mut tags = vec!["#Name 3".into(), format!("Implied/Referenced nick0 7 {w}")];
            tags.extend((20..32).map(|c| format!("Form {c}!Nick1 {c} {w}")));
            tags.extend((0..6).map(|n| format!("no beta we die like men {n}")));
            let resolution = resolve(&vocabulary, &tags).unwrap();
            assert_eq!((resolution.implied.len(), resolution.mentioned.len()), (14, 1));
        }
    });

    let crowd: Vec<String> = (0..WORLDS).map(|w| format!("Form {w}!{}", character(w, 0))).collect();
    let hashes = "#".repeat(100_000);
    let mentions = "Implied/Referenced ".repeat(50_000);
    for (what, tag, implied, mentioned) in [
        ("100,000 labels on each side", format!("{hashes}World 0{hashes}"), 1, 0),
        ("100,000 labels that are a name too", hashes, 1, 0),
        ("50,000 mentions with a sign in each", mentions + "Y/N", 0, 1),
        ("one denied couple 50,000 times", "No OC/No World 0 & ".repeat(50_000), 0, 0),
        ("a labeled start of a name 100,000 times", "#Y/".repeat(100_000) + "N", 1, 0),
        ("1,000 variants in a tag", crowd.join("/"), 2 * WORLDS, 0),
        ("a label on 1 MB", format!("#{}", "so é (".repeat(150_000)), 0, 0),
    ] {
        let story = timed(what, || resolve(&vocabulary, std::slice::from_ref(&tag)).unwrap());
        assert_eq!((story.implied.len(), story.mentioned.len()), (implied, mentioned), "{what}");
        let exclusion = timed("  and excluding it", || exclude(&vocabulary, &tag).unwrap());
        assert!(hides(&exclusion, &story), "{what}");
        let allowing =
            timed("  allowing mentions", || exclude_allowing_mentions(&vocabulary, &tag).unwrap());
        assert!(hides(&allowing, &story), "{what}");
    }

    let tags: Vec<String> = (0..10_000)
        .map(|n| format!("Implied/Referenced {}", character(n % WORLDS, n / WORLDS)))
        .collect();
    let story = timed("10,000 mentions", || resolve(&vocabulary, &tags).unwrap());
    assert!(hides(&exclude(&vocabulary, "Name 0").unwrap(), &story));
    assert!(!hides(&exclude_allowing_mentions(&vocabulary, "Name 0").unwrap(), &story));
}

#[test]
fn known_names_with_qualifiers_in_them() {
    let qualifier =
        |wording: &str, kind| Rule::Qualifier { wording: wording.into(), side: Side::Before, kind };
    let names = |size: usize, name: &dyn Fn(usize) -> String| {
        (0..size).map(name).collect::<Vec<_>>().join("/")
    };
    let dark = |w| format!("Dark!{}", character(w, 0));
    let mut rules = large_rules();
    rules.extend((0..WORLDS).map(|w| Rule::Tag(dark(w))));
    rules.extend([
        qualifier("#", Kind::Label),
        qualifier("Dark!", Kind::Variant),
        qualifier("Mentioned/Implied", Kind::Mention),
        qualifier("Non-", Kind::Denial),
        Rule::Tag("Rape/Non-Con".into()),
        Rule::Tag("Implied Death".into()),
        Rule::Tag(names(100, &|n| format!("Dark!P{n}"))),
        Rule::Tag(names(100, &|n| format!("P{n}"))),
    ]);
    let vocabulary = timed("a million rules with qualifiers", || Vocabulary::compile(&rules));
    let vocabulary = vocabulary.unwrap();

    let labels = "#Dark!".repeat(50_000);
    for (what, tag, implied, possible) in [
        ("100,000 qualifiers on another order", format!("{labels}Non-Con/Rape"), 0, 1),
        ("100,000 qualifiers in a name's middle", format!("OC/Rape/{labels}Non-Con"), 0, 1),
        ("another order 50,000 times", "#Non-Con/Rape & ".repeat(50_000), 0, 1),
        ("100 parts to take both ways", names(100, &|n| format!("#Dark!P{}", 99 - n)), 0, 2),
        ("a name that's cut 50,000 times", "Mentioned/Implied Death/".repeat(50_000), 1, 0),
        ("8 known variants in a tag", names(8, &dark), 8, 0),
        ("8 known variants and 1,000 more names", names(8, &dark) + &"/OC".repeat(1000), 8, 0),
        ("1,000 known variants in a tag", names(WORLDS, &dark), WORLDS, 0),
        ("a variant's couple 50,000 times", format!("{}/OC & ", dark(0)).repeat(50_000), 1, 0),
    ] {
        let story = timed(what, || resolve(&vocabulary, &[tag]).unwrap());
        assert_eq!((story.implied.len(), story.possible.len()), (implied, possible), "{what}");
    }
}
