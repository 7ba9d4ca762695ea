# Notes

## Rules that must always hold
1. My own entry beats a built-in exception, which beats the longest matching suffix rule.
2. When I inflect a phrase, only the head word changes. Every other character of my phrase comes back as I wrote it.
3. The head word keeps its style of capitals, apart from an acronym's small ending, and a name in camel case that takes my entry's.
4. Every listed irregular works in both directions, and so does each entry that I add. Capitals aside, each form of my latest entry gives exactly the other, with its closing apostrophe or dot.
5. An uncountable noun comes back unchanged.
6. When a plural has several singulars, I'm offered all of them, once each, with the best first.
7. Any phrase, any message and any count get an answer, and the rule that's named is the one that gave it.
8. Making the listed changes to my message gives exactly the answer's text. Each is within one word or one "{count}".
9. A noun that changes in a message gets the form and the rule that its phrase gets alone.
10. The verbs that I add make no difference to how a phrase is inflected.
11. Every placeholder, tag, entity and address in my message comes back exactly as I wrote it, apart from a "{count}", which is filled in.
12. The same words change, to the same forms, as in my message without its tags, where a tag such as "<br>" is a line break. The rules for the list of changes (8) and for placeholders (11) come first. The one known exception is a hyphen straight after an opening tag such as "<li>".

## Other rules that a user would notice
- A phrase that already has the wanted number comes back unchanged, so an unlisted singular that looks plural, such as "Jones", needs an entry.
- Each noun has one plural. Other accepted ones, such as "formulae" and "indexes", are understood but never given.
- Only exceptions and entries give several singulars. A suffix rule gives its one best guess.
- "Poses" and "POSES" are the plural of "pose". Only "POSes" leads back to the acronym.
- "Data" is uncountable, so its first singular is "data", and "datum" is its second.
- Nouns with no singular, such as "scissors", count as uncountable.
- An entry's singular comes before the built-in ones for that word, which are still offered. They aren't if the entry leaves the word unchanged, or is for several words.
- When a later entry replaces a plural, the earlier plural is still understood.
- An entry for a phrase matches whatever separates its words, and only where it includes the word that would otherwise be the head.
- A word's closing marks are all the apostrophes and dots straight after it, and the two kinds of apostrophe differ. A word whose marks differ counts as a word that differs, so the entry "St. Bernard" / "St Bernards" is refused.
- An entry that needs a closing mark beats one that's as long and is written without it, whichever is later. So "baker's" / "bakers'" and "baker" / "bakers" both work. A longer entry beats it, and so does a later one for the same words that's written with that mark, as "Jr." / "Jrs." beats "Jr." / "Jr.s".
- A dot that an entry makes part of a word isn't a stop in a message.
- A word in the vocabulary is taken for a noun, and never for a description. A state, a time, a particle, an unlisted adverb in "ly", "and" or "or" is also kept as the head where an entry for a phrase includes it.
- An entry for "off" beats "day off", and gives "day offs". One for "up" or "general" doesn't move the head of "runner up" or "attorney general".
- An irregular participle takes a particle too, as in "tickets sold out" and "lights left on".
- A listed adverb goes with the description or preposition after it, or with the description that it closes, as in "files saved recently". "Being", "first", "last" and "still" are nouns if only brackets follow them, unless those are curly braces with a word in them. A placeholder inside other brackets doesn't count, as in "film stills ({color})", and nor does one after a word that an entry includes.
- A word in "ly" is beside a description only if no bracket comes between them, so "local weekly (closed)" changes "weekly". It's a noun in "newly published weekly" and "new or used weekly", where no noun comes before it. So is a name such as "userReply", whose last part is a known noun.
- "Last week" and its like aren't times if an entry includes either word, or if just one of them is in brackets.
- A phrase's first word is never a description, so "signed in" becomes "signed ins". "And" and "or" only join a description to another or to a preposition, so the head of "right or left" is "left". They also join two prepositions that open a phrase, as in "before and after photos".
- "That", "which", "who" and "whose" end the head's part as a preposition does, but they don't join a repeated word.
- A preposition is part of the name after an opening article, as in "the on switch". So is one in a listed pair, as in "sign in page", unless an article follows it, as in "sign in the window".
- A time after "s'" or any determiner is a noun, as it is after "'s". The determiners are a, an, the, my, your, his, her, its, our, their, each and every.
- Only a message's articles and verbs are made to agree. A phrase's aren't, so "a box" becomes "a boxes".
- Spaces, hyphens, underscores and slashes all separate words. A name in camel case is inflected by its last part, unless it's listed whole.
- A name in camel case takes its capitals from my latest entry that has both its forms, even an entry for a phrase. One whose forms differ only in capitals leaves it unchanged.
- Words in brackets at the end of a phrase are passed over, as in "files (optional)".
- An acronym's ending is small even among capitals, as in "USER IDs". "IDS", "CD's" and "1990's" are understood as plurals.
- A word in capitals that's alone or among capitals is an ordinary word, unless it's a listed acronym or couldn't be an English word.
- Capitals with a small ending are an acronym's plural, even if they spell an exception, as "IRIs" and "GAs" do. An entry or an uncountable noun still comes first.
- A head that's a possessive in "'s", such as "baker's" or "Jr.'s", is unchanged.
- In a message, a word is straight after another if no word, stop or bracket comes between them. After a preposition, opening curly braces don't count, as in "{count} items for {now}".
- "May", in just those capitals, is no verb straight after a preposition, so "{count} order in May was sent" gives "3 orders in May were sent".
- A hyphenated word is part of a name, so it's never the "a", "this", "that", "to", "not" or adverb that a message's rules look for. "{count} how-to is ready" has a verb. Nor is the "A" of "A/B test" an article.
- A "that" that opens a message starts no clause, so "That is ready" becomes "Those are ready".
- With no "{count}", brackets around all of a message's words hide nothing, and a word in any others doesn't open it. A time that opens it is its noun, so "This week is full" becomes "These weeks are full".
- A counted phrase that opens with a preposition has no head, unless an entry covers that word, or both words of "out of". So "1 of the files that are shared" keeps its "are". One whose head is "more", "new" or a description has one, as in "3 more that are ready".
- The verb between "there" and a "{count}" agrees at each "{count}", and not just the first.
- The space before a measure's "%" or unit may be of any kind, such as a no-break space, but not a line break. The word that a hyphen joins to its count may be in curly braces, as in "{count}-{unit} trial".
- Any kind of space or line break between curly braces keeps them from being a placeholder.
- A verb takes its forms from my latest pair that has it, on either side, which beats a built-in one. Either apostrophe matches, and the message's is kept.
- A noun is uncountable in a message if my latest entry that has it came from `add_uncountable`.
- A tag's name may have letters and digits of any script, so "<pé>" is no line break, and "<p-note>" is one.
- Tags are found once, in the message as I wrote it. So "<<b>i>" has one tag, and its "<i>" is ordinary text.
- A placeholder is kept whether it's one with its tags, as "{a<br>b}" is, or without them.
- A tag inside a word that changes stays in front of an ending that's kept, as in "<b>passers</b>by". Any other keeps its distance from the word's start, as far as the new form allows, as in "<b>a</b>re".
- The other words still agree with a "{count}" that has a tag inside it, though it isn't filled in.
- An entry for "new" or "more" doesn't make it change in a message.
- Several underscores join two words as one does, and so do those beside curly braces. So "user__is" and "is_{role}" have no verb.
- A preposition keeps a stop such as "when", or the "ahead" of "ahead of", as its phrase's last word, so "{count} reminder for when you are back" changes "reminder". No verb past that stop agrees.
- A pronoun's ending is whatever follows either kind of apostrophe.
- An entity matches only as it's listed, so "&NBSP;" and "&#039;" are read as arrows. "&rsquo;" is the curly apostrophe, and the other three are the straight one.
- Entities are looked for once the tags are out, so a tag inside one makes no difference.
- The apostrophes of a word pair up in order with those of its new form. A change would drop an entity if that leaves it without one.
- A count that replaces an "an" with a tag inside it goes where the "a" was, and a second change drops the "n".
