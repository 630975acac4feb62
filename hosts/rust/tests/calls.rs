use stet_storytags::{resolve, stet, Problem, Rule, Vocabulary};

#[test]
fn a_synonym_is_resolved() {
    let synonym = Rule::Synonym { name: "MCD".into(), tag: "Death".into() };
    let vocabulary = Vocabulary::compile(&[Rule::Tag("Death".into()), synonym]).unwrap();
    let resolution = resolve(&vocabulary, &["mcd".into()]).unwrap();
    assert_eq!(resolution.implied[0].tag, "Death");
    assert_eq!(resolution.implied[0].chain[0].from, "mcd");
}

#[test]
fn bad_rules_arrive_as_a_list_of_problems() {
    let synonym = Rule::Synonym { name: "MCD".into(), tag: "Death".into() };
    let Err(stet::Error::Failed(bad)) = Vocabulary::compile(&[synonym]) else {
        panic!("the rules should have been refused");
    };
    assert_eq!(bad.problems, [Problem::NotStandard { rule: 0, name: "Death".into() }]);
}
