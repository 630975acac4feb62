use archive::{sample_rules, sample_stories, Archive};
use std::process::Command;
use stet_storytags::{resolve, Rule, Vocabulary};

fn archive() -> Archive {
    Archive::new(Vocabulary::compile(&sample_rules()).unwrap(), sample_stories()).unwrap()
}

fn titles(archive: &Archive, excluded: &[&str]) -> Vec<String> {
    archive.browse(excluded).unwrap().iter().map(|story| story.title.clone()).collect()
}

#[test]
fn excluding_a_tag_hides_what_implies_it() {
    assert_eq!(titles(&archive(), &["death"]), ["Late Fees", "Gotham, Indiana", "Night Off"]);
    assert_eq!(titles(&archive(), &["Ronance", "MCD"]), ["Gotham, Indiana", "Night Off"]);
}

#[test]
fn a_crossover_that_might_have_the_character_is_hidden() {
    assert_eq!(titles(&archive(), &["Robin Buckley"]), ["The Last Patrol", "Night Off"]);
}

#[test]
fn a_new_rule_reaches_old_stories_and_leaves_their_wording_alone() {
    let mut archive = archive();
    assert_eq!(titles(&archive, &["Angst"]).len(), 5);
    let mut rules = sample_rules();
    rules.push(Rule::Tag("Angst".into()));
    rules.push(Rule::Synonym { name: "I'm So Sorry".into(), tag: "Angst".into() });
    archive.set_vocabulary(Vocabulary::compile(&rules).unwrap()).unwrap();
    assert_eq!(titles(&archive, &["Angst"]), ["Late Fees", "Gotham, Indiana", "Night Off"]);
    assert_eq!(archive.browse(&[]).unwrap()[0].tags, sample_stories()[0].tags);
}

#[test]
fn many_readers_can_browse_at_once() {
    let archive = archive();
    std::thread::scope(|scope| {
        for excluded in ["death", "robin", "nancy/robin", "i'm so sorry"] {
            let (archive, alone) = (&archive, titles(&archive, &[excluded]));
            scope.spawn(move || {
                (0..500).for_each(|_| assert_eq!(titles(archive, &[excluded]), alone))
            });
        }
    });
}

#[test]
fn the_demo_explains_a_story() {
    let args = ["explain", "Batman", "robin/nancy", "mcd", "i'm so sorry"];
    let output = Command::new(env!("CARGO_BIN_EXE_archive")).args(args).output().unwrap();
    assert_eq!(
        String::from_utf8(output.stdout).unwrap(),
        r#"Batman: "Batman" is Batman
Death: "mcd" means Major Character Death > implies Death
Major Character Death: "mcd" means Major Character Death
Nancy Wheeler: "robin/nancy" names nancy > means Nancy Wheeler
Stranger Things: "robin/nancy" names nancy > means Nancy Wheeler > implies Stranger Things
ambiguous: "robin" could be Dick Grayson or Robin Buckley
unknown: "i'm so sorry"
"#
    );
}

#[test]
fn the_demo_shows_what_is_mentioned() {
    let args = ["explain", "tw: fluff", "Implied/Referenced MCD", "No Batman"];
    let output = Command::new(env!("CARGO_BIN_EXE_archive")).args(args).output().unwrap();
    assert_eq!(
        String::from_utf8(output.stdout).unwrap(),
        r#"Fluff: "tw: fluff" qualifies fluff > is Fluff
mentions Death: "Implied/Referenced MCD" qualifies MCD > means Major Character Death > implies Death
mentions Major Character Death: "Implied/Referenced MCD" qualifies MCD > means Major Character Death
"#
    );
}

#[test]
fn the_demo_leaves_out_what_is_only_possible() {
    let args = ["explain", "No Dark!MCD"];
    let output = Command::new(env!("CARGO_BIN_EXE_archive")).args(args).output().unwrap();
    assert!(output.status.success() && output.stdout.is_empty() && output.stderr.is_empty());

    let vocabulary = Vocabulary::compile(&sample_rules()).unwrap();
    let story = resolve(&vocabulary, &["No Dark!MCD".into()]).unwrap();
    assert_eq!(story.possible, ["Death", "Major Character Death"]);
    assert!(story.implied.is_empty() && story.mentioned.is_empty());
}

/// Returns the demo's exit code, and the titles that it lists.
fn without(args: &[&str]) -> (i32, Vec<String>) {
    let mut demo = Command::new(env!("CARGO_BIN_EXE_archive"));
    let output = demo.arg("without").args(args).output().unwrap();
    let listed = String::from_utf8(output.stdout).unwrap();
    let titles = listed.lines().map(|line| line.split_once(" [").unwrap().0.into());
    (output.status.code().unwrap(), titles.collect())
}

#[test]
fn the_demo_allows_mentions_of_just_the_next_tag() {
    let shown = |titles: &[&str]| (0, titles.iter().map(|title| title.to_string()).collect());
    let (crossover, chair) = ("Gotham, Indiana", "The Empty Chair");
    assert_eq!(without(&["Death", "Fluff"]), shown(&[crossover]));
    assert_eq!(without(&["--allow-mentions", "Death", "Fluff"]), shown(&[crossover, chair]));
    assert_eq!(without(&["Fluff", "--allow-mentions", "Death"]), shown(&[crossover, chair]));
    assert_eq!(without(&["--allow-mentions", "Fluff", "Death"]), shown(&[crossover]));
    assert_eq!(without(&["--allow-mentions", "Death", "MCD", "Fluff"]), shown(&[crossover]));
}

#[test]
fn the_demo_refuses_the_flag_without_a_tag() {
    assert_eq!(without(&["Death", "--allow-mentions"]), (2, vec![]));
    assert_eq!(without(&["--allow-mentions", "--allow-mentions", "Death"]), (2, vec![]));
}
