# Reviews

## 2027-01-06, at 44f15bb
I called the package from a program of my own, with:
- About 250 messages, with tags, entities, addresses, quotes, placeholders and second clauses.
- About 500 nouns in both directions, 180 phrases, and entries and verbs that clash with each other or with built-in words. The words that came out wrong were unlisted ones, such as "besties" ("besty"), as README.md warns.
- 200,000 random messages with tags anywhere, at counts from the least Int to the greatest, each compared with its answer without tags. Every tag came back and every "{count}" was filled in. One answer differed, which is bug 2.
- Texts of 40,000 repeats of each of 35 awkward pieces, and 40,000 entries. Each took under half a second, except that 40,000 entries with one shared plural took 6 seconds. Nothing panicked.

The messages below go to `agree` with no vocabulary. The count is 3 unless another is given.

### Bugs
**1. Part of an address or a name is changed as a verb.** The address should come back as written, since the changed one leads somewhere else, and the real verb should agree. NOTES.md says that underscores and slashes separate words, but no limit warns of this.

| Message | Right answer | What it gave |
|-|-|-|
| `{count} invite for minh_do@example.com was sent`, for 1 | `1 invite for minh_do@example.com was sent` | `1 invite for minh_does@example.com was sent` |
| `{count} file at https://example.com/is/help was deleted` | `3 files at https://example.com/is/help were deleted` | `3 files at https://example.com/are/help was deleted` |
| `{count} user with is_admin was found` | `3 users with is_admin were found` | `3 users with are_admin was found` |

**2. An opening `<p>` or `<li>` alters the answer if a hyphen comes straight before the first word.** This is rare. README.md and the ticket say that an opening tag is no line break, and that the same words change as without it (rule 14 in NOTES.md). Each message gets the right answer once its tags are removed.

| Message | Right answer | What it gave |
|-|-|-|
| `<li>-On call engineer was paged</li>` | `<li>-On call engineers were paged</li>` | `<li>-On call engineer were paged</li>` |
| `<p>-In flight information is ready</p>` | Unchanged, since the head is uncountable | `<p>-In flight information are ready</p>` |

### For the owner to decide
These follow the written rules or a named limit, but could hurt a user. The worst are first.

1. **An entity is itself changed, which breaks the page.** README.md only says that one is "read as words".
   - `{count} files &amp; folders` gives `3 files &amps; folders`.
   - `{count} file&nbsp;was deleted` gives `3 file&nbsps;were deleted`.
   - `{count} file&hellip;` gives `3 file&hellips;`.
2. **The counted phrase runs on past its noun, which spoils an everyday message that was already right.**
   - `{count} people you may know` gives `3 people yous may know`.
   - `Deleted {count} files because they were old` gives `Deleted 3 files because theys were old`.
   - `You have {count} messages and they are unread` gives `You have 3 messages and theys are unread`.
   - `{count} files ready` gives `3 files readies`, and `{count} days later` gives `3 days laters`.
   - `{count} files wouldn't open` gives `3 files wouldn'ts open`.
3. **Quoted text is changed.** `{count} review of "This Is Us" was posted` gives `3 reviews of "This Are Us" was posted`, and `{count} file "a.txt" was deleted` gives `3 file "a.txts" were deleted`.
4. **Markup that's just outside the definition of a tag or a placeholder is broken.**
   - `{count} {{ item }} was sold` gives `3 {{ items }} were sold`.
   - `<0>{count} file</0> was deleted`, with a translation tool's numbered tags, gives `<0>3 file</0s> was deleted`.
   - `{count} file <a title="a > b"></a>` gives `3 file <a title="a > b's"></a>`.
   - `<!DOCTYPE html><p>An error has occurred</p>` changes only "html", to "htmls".
   - `{count} file<script>x</script>` gives `3 file<script>xes</script>`.
5. **An unlisted tag joins two words.** `<button>Delete {count} file</button><button>Cancel</button>` keeps "file" and gives "Cancels". `{count} file<sup>1</sup> was deleted` gives `3 file<sup>1s</sup> were deleted`.
6. **Stops aren't always where a reader sees them.** A new line in HTML's source is one, so `<b>{count}</b>` with `file was deleted` on the next line keeps "file was". A dash isn't one, so `{count} files — this is permanent` gives `3 files — this are permanent`.

## 2027-01-07, at 79bcc1a
The code hasn't changed since the review above, so its two bugs are still open. I looked mostly at entries, capitals and messages without tags, from a program of my own:
- About 190 entries with odd capitals, apostrophes, dots or prepositions. Of those, 120 were tried in both directions: alone, in a longer phrase and in a message.
- About 300 names, acronyms, abbreviations and compounds, and about 300 messages.
- Each word of the longer tables of exceptions and acronyms, in three styles of capitals, there and back, and in six kinds of phrase or message. Also 1,625 singulars and plurals taken from ordinary text. These showed nothing new.
- 75,600 messages built from a known answer, in both numbers. Only "film still" came out wrong, as README.md warns. No answer changed with no-break or double spaces, no-break hyphens, curly apostrophes or 20,000 unrelated entries.
- Seven kinds of long message, of up to 200,000 repeats and 8 MB. The time grew in step with the size, to at most 1.5 seconds. Nothing panicked.

### Bugs
**1. An entry for a name in camel case loses its capitals.** The answer should be the entry's other form as it was written, by rules 3 and 4 in NOTES.md. An entry is the only way to inflect such a name, which otherwise gives "BodyOfWorks". The same happens in a longer phrase and in a message. "PointOfView" and "PointsOfView" do work.

| Entry | Call | Right answer | What it gave |
|-|-|-|-|
| `add("BodyOfWork", "BodiesOfWork")` | `plural("BodyOfWork")` | `BodiesOfWork` | `Bodiesofwork` |
| The same | `singular("BodiesOfWork")` | `BodyOfWork` | `Bodyofwork` |
| `add("PersonOfInterest", "PeopleOfInterest")` | `plural("PersonOfInterest")` | `PeopleOfInterest` | `Peopleofinterest` |
| `add("entryByKey", "entriesByKey")` | `plural("entryByKey")` | `entriesByKey` | `entriesbykey` |

**2. An entry is accepted but gives neither of its forms, if a word of one form ends in an apostrophe or a dot that's inside the other's.** Rule 4 says that each entry works in both directions. README.md names "bakers'" among the limits that an entry puts right.

| Entry | Call | Right answer | What it gave |
|-|-|-|-|
| `add("maître d'", "maître d's")` | `plural("maître d'")` | `maître d's` | `maître d's'` |
| The same | `singular("maître d's")` | `maître d'` | `maître d` |
| `add("baker's", "bakers'")` | `plural("baker's")` | `bakers'` | `bakers` |
| The same | `singular("bakers'")` | `baker's` | `baker's'` |
| The same | `singular("bakers")` | `baker` | `baker's` |
| `add("Jr.", "Jr.s")` | `plural("Jr.")` | `Jr.s` | `Jr.s.` |

### For the owner to decide
These follow the written rules or a named limit, but could hurt a user. The worst are first. The count is 3 unless another is given.

1. **An added verb spoils the noun that's spelled like it.** README.md advises `add_verb`, and doesn't warn of this. After `add_verb("matches", "match")`, `{count} match was found` gives `3 match was found`, and for 1 it gives `1 matches was found`. A noun entry mends that, but then `{count} file matches your search` gives `3 file matches your searches`. So one vocabulary can't serve both messages.
2. **"(s)" is doubled.** `{count} file(s) selected` gives `3 files(s) selected`, and `{count} child(ren) were added` gives `3 children(ren) were added`. Messages that are being moved to `agree` are often written this way.
3. **A rate or a short unit gets an ending, or loses one.**
   - `{count} messages/day` gives `3 messages/days`, and `{count} requests/s` gives `3 requests/s's`.
   - `{count}w ago` gives `3w's ago`, `{count}°C` gives `3°Cs`, and `{count} USD` gives `3 USDS`.
   - For 1, `{count} Mbps` gives `1 Mbp`, and `{count}k followers` gives `1k follower`.
4. **The wrong verb is made to agree.**
   - For 1, `{count} user will join and have access` gives `1 user will join and has access`.
   - `{count} users whose password has expired` gives `3 users whose password have expired`.
   - `{count} user who still has access was removed` gives `3 users who still have access was removed`, where the real main verb is missed.
5. **An entry isn't used where a user would expect it to be.**
   - An abbreviation's dot is a stop, even inside an entry. With or without `add("Jr. developer", "Jr. developers")`, `{count} Jr. developer was hired` gives `3 Jrs. developer was hired`.
   - A word in front hides an entry that opens with a preposition. After `add("to do", "to dos")`, `plural("urgent to do")` gives `urgents to do`.
   - A noun entry matches only its own kind of apostrophe, though a verb matches either. After `add_uncountable("writer's block")`, `plural("writer’s block")` gives `writer’s blocks`.
6. **Everyday openings leave the verb wrong.** `There have been {count} errors` gives `There have been 1 error` for 1, and `At least {count} file is needed` gives `At least 3 files is needed`. `Is this {count} file yours?` gives `Is these 3 file yours?`.
7. **A placeholder's small letters make a word in capitals an acronym.** `{count} MESSAGE FROM {name}` gives `3 MESSAGEs FROM {name}`.
