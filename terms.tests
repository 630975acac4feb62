expect terms_for(["mcd", "Death", "mcd"], ["Death"]) == ["%Term mention: Death", "Death", "mcd"]

test "no two subjects share a term, even if one is spelled as the other's term" (text: Text) {
  subjects = in_order([text, term_for(:mention, text), term_for(:full, term_for(:mention, text))])
  expect terms_for(subjects, subjects).size == 2 * subjects.size
}
