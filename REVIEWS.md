# Reviews

## 2027-01-06, at 44f15bb
I called the package from a program of my own, with:
- About 250 messages, with tags, entities, addresses, quotes, placeholders and second clauses.
- About 500 nouns in both directions, 180 phrases, and entries and verbs that clash with each other or with built-in words. The words that came out wrong were unlisted ones, such as "besties" ("besty"), as README.md warns.
- 200,000 random messages with tags anywhere, at counts from the least Int to the greatest, each compared with its answer without tags. Every tag came back and every "{count}" was filled in. One answer differed, which is bug 2.
- Texts of 40,000 repeats of each of 35 awkward pieces, and 40,000 entries. Each took under half a second, except that 40,000 entries with one shared plural took 6 seconds. Nothing panicked.

The messages below go to `agree` with no vocabulary. The count is 3 unless another is given.

### Bugs
**1. Part of an address or a name is changed as a verb.** The address should come back as written, since the changed one leads somewhere else, and the real verb should agree. NOTES.md says that underscores and slashes separate words, but no limit warns of this.

| Message | Right answer | What it gave |
|-|-|-|
| `{count} invite for minh_do@example.com was sent`, for 1 | `1 invite for minh_do@example.com was sent` | `1 invite for minh_does@example.com was sent` |
| `{count} file at https://example.com/is/help was deleted` | `3 files at https://example.com/is/help were deleted` | `3 files at https://example.com/are/help was deleted` |
| `{count} user with is_admin was found` | `3 users with is_admin were found` | `3 users with are_admin was found` |

**2. An opening `<p>` or `<li>` alters the answer if a hyphen comes straight before the first word.** This is rare. README.md and the ticket say that an opening tag is no line break, and that the same words change as without it (rule 14 in NOTES.md). Each message gets the right answer once its tags are removed.

| Message | Right answer | What it gave |
|-|-|-|
| `<li>-On call engineer was paged</li>` | `<li>-On call engineers were paged</li>` | `<li>-On call engineer were paged</li>` |
| `<p>-In flight information is ready</p>` | Unchanged, since the head is uncountable | `<p>-In flight information are ready</p>` |

### For the owner to decide
These follow the written rules or a named limit, but could hurt a user. The worst are first.

1. **An entity is itself changed, which breaks the page.** README.md only says that one is "read as words".
   - `{count} files &amp; folders` gives `3 files &amps; folders`.
   - `{count} file&nbsp;was deleted` gives `3 file&nbsps;were deleted`.
   - `{count} file&hellip;` gives `3 file&hellips;`.
2. **The counted phrase runs on past its noun, which spoils an everyday message that was already right.**
   - `{count} people you may know` gives `3 people yous may know`.
   - `Deleted {count} files because they were old` gives `Deleted 3 files because theys were old`.
   - `You have {count} messages and they are unread` gives `You have 3 messages and theys are unread`.
   - `{count} files ready` gives `3 files readies`, and `{count} days later` gives `3 days laters`.
   - `{count} files wouldn't open` gives `3 files wouldn'ts open`.
3. **Quoted text is changed.** `{count} review of "This Is Us" was posted` gives `3 reviews of "This Are Us" was posted`, and `{count} file "a.txt" was deleted` gives `3 file "a.txts" were deleted`.
4. **Markup that's just outside the definition of a tag or a placeholder is broken.**
   - `{count} {{ item }} was sold` gives `3 {{ items }} were sold`.
   - `<0>{count} file</0> was deleted`, with a translation tool's numbered tags, gives `<0>3 file</0s> was deleted`.
   - `{count} file <a title="a > b"></a>` gives `3 file <a title="a > b's"></a>`.
   - `<!DOCTYPE html><p>An error has occurred</p>` changes only "html", to "htmls".
   - `{count} file<script>x</script>` gives `3 file<script>xes</script>`.
5. **An unlisted tag joins two words.** `<button>Delete {count} file</button><button>Cancel</button>` keeps "file" and gives "Cancels". `{count} file<sup>1</sup> was deleted` gives `3 file<sup>1s</sup> were deleted`.
6. **Stops aren't always where a reader sees them.** A new line in HTML's source is one, so `<b>{count}</b>` with `file was deleted` on the next line keeps "file was". A dash isn't one, so `{count} files — this is permanent` gives `3 files — this are permanent`.
