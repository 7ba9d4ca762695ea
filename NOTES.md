# Notes

## Rules that must always hold
1. My own entry beats a built-in exception, which beats the longest matching suffix rule.
2. When I inflect a phrase, only the head word changes. Every other character of my phrase comes back as I wrote it.
3. The head word keeps its style of capitals, apart from an acronym's small ending, and a name in camel case that takes my entry's.
4. Every listed irregular works in both directions, and so does each entry that I add. Capitals aside, each form of my latest entry gives exactly the other, with its closing apostrophe or dot.
5. An uncountable noun comes back unchanged.
6. When a plural has several singulars, I'm offered all of them, once each, with the best first.
7. Any phrase, any message and any count get an answer, and the rule that's named is the one that gave it.
8. Making the listed changes to my message gives exactly the answer's text. Each is within one word or one "{count}".
9. A noun that changes in a message gets the form and the rule that its phrase gets alone.
10. The verbs that I add make no difference to how a phrase is inflected.
11. Every placeholder, tag, entity and address in my message comes back exactly as I wrote it, apart from a "{count}", which is filled in.
12. The same words change, to the same forms, as in my message without its tags, where a tag such as "<br>" is a line break. The rules for the list of changes (8) and for placeholders (11) come first. The one known exception is a hyphen straight after an opening tag such as "<li>".

## Other rules that a user would notice
README.md gives the main rules. These are the finer points.

### A word's forms
- A phrase that already has the wanted number comes back unchanged, so an unlisted singular that looks plural, such as "Jones", needs an entry.
- Each noun has one plural. Other accepted ones, such as "formulae" and "indexes", are understood but never given.
- Only exceptions and entries give several singulars.
- Nouns with no singular, such as "scissors", count as uncountable. So does "data", whose first singular is "data", and whose second is "datum".
- Spaces, hyphens, underscores and slashes all separate words. A name in camel case is inflected by its last part, unless it's listed whole.
- A head that's a possessive in "'s", such as "baker's" or "Jr.'s", is unchanged.
- A phrase's articles and verbs aren't made to agree, so "a box" becomes "a boxes".

### Acronyms
- An acronym's ending is small even among capitals, as in "USER IDs". "IDS", "CD's" and "1990's" are understood as plurals.
- A word in capitals that's alone or among capitals is an ordinary word, unless it's a listed acronym or couldn't be an English word. If another word or an earlier part of its name has a small letter, it's an acronym wherever a suffix rule would only add "S", as in "new ETFs", "big CATs" and "newETFs".
- Capitals with a small ending are an acronym's plural, even if they spell an exception, as "IRIs" and "POSes" do. "POSES" is the plural of "pose". An entry or an uncountable noun still comes first.

### Entries
- An entry's singular comes before the built-in ones for that word, which are still offered. They aren't if the entry leaves the word unchanged, or is for several words.
- When a later entry replaces a plural, the earlier plural is still understood.
- An entry for a phrase matches whatever separates its words, and only where it includes the word that would otherwise be the head.
- A word's closing marks are all the apostrophes and dots straight after it. A word whose marks differ counts as a word that differs, so the entry "St. Bernard" / "St Bernards" is refused. A dot that an entry makes part of a word isn't a stop in a message.
- An entry that needs a closing mark beats one that's as long and is written without it, whichever is later. So "baker's" / "bakers'" and "baker" / "bakers" both work. A longer entry beats it, and so does a later one for the same words that's written with that mark, as "Jr." / "Jrs." beats "Jr." / "Jr.s".
- A name in camel case takes its capitals from my latest entry that has both its forms, even an entry for a phrase, if it has that entry's capitals after its first letter. The first letter keeps the case that I gave, as in "bodiesOfWork". An entry whose forms differ only in capitals leaves it unchanged.
- A word in the vocabulary is taken for a noun, and never for a description. A state, a time, a particle, an unlisted adverb in "ly", "and" or "or" is also kept as the head where an entry for a phrase includes it. A description that an entry includes has no adverb, so with an entry for "account payable", "account payable monthly" changes "monthly".
- An entry for "off" beats "day off", and gives "day offs". One for "up" or "general" doesn't move the head of "runner up" or "attorney general".
- A verb takes its forms from my latest pair that has it, on either side, which beats a built-in one. Either apostrophe matches, and the message's is kept.
- A noun is uncountable in a message if my latest entry that has it came from `add_uncountable`.

### The head of a phrase
- A phrase's first word is never a description, so "signed in" becomes "signed ins". "And" and "or" only join a description to another or to a preposition, so the head of "right or left" is "left". They also join two prepositions that open a phrase, as in "before and after photos".
- A state is a noun if a hyphen joins it to the word before, as in "five-year-olds".
- A word of five letters or more that ends in "ed" is usually a participle. An irregular participle takes a particle too, as in "tickets sold out" and "lights left on".
- The times are "tomorrow", and "this", "last" or "next" followed by week, weekend, month, quarter or year. One is a noun if it opens the phrase, has a hyphen, has either word in an entry or just one in brackets, or comes straight after "very", a possessive in "'s" or "s'", or a determiner. The determiners are a, an, the, my, your, his, her, its, our, their, each and every.
- A listed adverb goes with the description or preposition after it, or with the description that it closes, as in "files saved recently".
- "Being", "first", "last" and "still" are nouns if only brackets follow them, unless those are curly braces with a word in them, as in "items still {status}". A placeholder inside other brackets doesn't count, as in "film stills ({color})", and nor does one after a word that an entry includes.
- A word in "ly" is an adverb if it's straight before or after a description, with no bracket between them, a noun before both, and no hyphen to the word before, as in "orders partially refunded". So "local weekly (closed)" and "newly published weekly" change "weekly", and "locally owned weekly" changes "locally". A listed one such as "reply" is a noun, and so is a name such as "userReply", whose last part is a known noun.
- "That", "which", "who" and "whose" end the head's part as a preposition does, but they don't join a repeated word.
- A preposition is part of the name after an opening article, as in "the on switch". So is one in a listed pair, as in "sign in page", unless an article follows it, as in "sign in the window".
- Words in brackets at the end of a phrase are passed over, as in "files (optional)".

### The counted phrase
- A word is straight after another if no word, stop or bracket comes between them. After a preposition, opening curly braces don't count, as in "{count} items for {now}".
- A conjunction, a pronoun, "ahead of" or a word like "later" is an ordinary word if it's the phrase's first, is hyphenated or in brackets, or is in one of my noun entries. An opening article counts as that first word. All but the words like "later" are ordinary in an address too. A conjunction before the count is no stop.
- A pronoun may have any ending after either kind of apostrophe. It's an ordinary word straight after a preposition or "thank". The verb straight after any other is its own, and stays as written, if the pronoun ends the phrase or is straight after "that", "which" or "who".
- Straight after a preposition, "that", "which", "who" and "May", in just those capitals, are ordinary words, as in "files in that folder were deleted". A verb, a conjunction or the "ahead" of "ahead of" there is the phrase's last word, and is still a verb or a stop, as in "items paid for were sent". None of this applies if the preposition is hyphenated, ends a listed pair such as "check in", or is in one of my noun entries.
- A hyphenated word is part of a name, so it's never the "a", "this", "that", "to", "not", adverb or unit that a message's rules look for. "{count} how-to is ready" has a verb. Nor is the "A" of "A/B test" an article.
- Several underscores join two words as one does, and so do those beside curly braces. So "user__is" and "is_{role}" have no verb.
- With no "{count}", brackets around all of a message's words hide nothing, and a word in any others doesn't open it. A "that" that opens it starts no clause, and a time that opens it is its noun, so "That is ready" and "This week is full" both agree.
- A counted phrase that opens with a preposition has no head, unless an entry covers that word, or both words of "out of". So "1 of the files that are shared" keeps its "are". One whose head is "more", "new" or a description has one, as in "3 more that are ready". An entry for "new" or "more" doesn't make it change.
- The verb between "there" and a "{count}" agrees at each "{count}", and not just the first.
- The space before a measure's "%" or unit may be of any kind but a line break. A unit is a whole word, and isn't one if it's in a noun entry. The word that a hyphen joins to a count may be in curly braces, as in "{count}-{unit} trial".

### Placeholders, tags and entities
- Any kind of space or line break between curly braces keeps them from being a placeholder. One is kept whether it's a placeholder with its tags, as "{a<br>b}" is, or without them.
- A tag's name is its first run of letters and digits, of any script and in any capitals. So "<pé>" is no line break, and "<p-note>" is one.
- Tags are found once, in the message as I wrote it, so the "<i>" of "<<b>i>" is ordinary text. Entities and addresses are looked for once the tags are out.
- A "{count}" inside a tag is filled in, and has no other effect. The other words still agree with one that has a tag inside it.
- If tags or entities split a word, each part that differs has its own change. Its old text is empty if it only adds an ending after an entity.
- A tag inside a word that changes stays in front of an ending that's kept, as in "<b>passers</b>by". Any other keeps its distance from the word's start, as far as the new form allows, as in "<b>a</b>re". A count that replaces an "an" with a tag inside it goes where the "a" was, and a second change drops the "n".
- An entity matches only as it's listed, and any other, such as "&NBSP;" or "&#039;", is read as "→" is. "&rsquo;" is the curly apostrophe, and the other three are the straight one.
- The apostrophes of a word pair up in order with those of its new form. A change would drop an entity if that leaves it without one.
