# Notes

## Open questions
- **Is "SLUG" an acronym, or a word in capitals?** The spec asks for both "URLs" and "CATEGORIES", and spelling can't always tell. A word in capitals counts as an ordinary word, unless it's a listed acronym or couldn't be an English word.
- **May a user's entry change two words,** as in "femmes fatales"? The spec says that only the head word changes, so such an entry is refused.
- **What if the phrase already has the number that's asked for?** It comes back unchanged. The price is that an unlisted singular that looks plural, such as "Jones", needs an entry.

## Rules that must always hold
1. My own entry beats a built-in exception, which beats the longest matching suffix rule.
2. Only the head word changes. Every other character of my phrase comes back as I wrote it.
3. The head word keeps its style of capitals.
4. Every listed irregular works in both directions, and so does each entry that I add.
5. An uncountable noun comes back unchanged.
6. When a plural has several singulars, I'm offered all of them, once each, with the best first.
7. Any text gets an answer, and the rule that's named is the one that gave it.
