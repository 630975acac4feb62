// Gathers the claims about more than one call. They're all in claims/, but the prover looks for a
// file of this name here.

part claims/resolving_and_excluding
part claims/allowing_mentions
part claims/by_the_rules
part claims/mentions_and_denials
part proofs/proved
part proofs/denials

import ./chains { Chains, Step, is_within }
import ./drafts { drafts_in }
import ./guesses { might_be, might_hold }
import ./inference {
  Findings, gives, has_each_mention, is_backed, is_complete, is_earned, is_found, is_sound,
  leaves_nothing_out, leaves_open, means_more, picks_out, stands_for_more, stays_complete,
}
import ./lists { in_order }
import ./meanings { Reading }
import ./claims/names {
  are_read, is_in_story, is_meant_key, is_name_in, is_phrase_in, is_wording_term, means, pairs,
  stands_for,
}
import ./phrases { Phrase, are_phrases_for, phrases_in }
import ./requests { phrases_excluded }
import ./rules { Rule }
import ./storytags {
  Exclusion, Resolution, exclude, exclude_allowing_mentions, excludes_tag, is_asked, is_qualified,
  is_term_of, is_unsettled, lists_open_names, resolve,
}
import ./terms { Presence, has_term, sharing }
import ./typed_pairings { Joined }
import ./vocabulary {
  Meaning, Vocabulary, gives_edge, gives_meaning, gives_pairing, gives_synonym, gives_tag,
}
import ./wording { key_of }
