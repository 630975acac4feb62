# Story Tag Synonyms
A library for a fan fiction site in Rust. It works out what a story's freely typed tags imply.
