// The two kinds of apostrophe, straight and curly, which the rules treat alike. The built-in tables
// and the claims write both out for themselves.

const straight = "'"
const curly = "’"

pub fn is_apostrophe(c: Char) -> Bool { c is '\'' | '’' }

// Returns the rest of a text that starts with an apostrophe.
pub fn strip_prefix(text: Str) -> Str? { text.strip_prefix(straight) else text.strip_prefix(curly) }

// Returns the rest of a text that ends with one.
pub fn strip_suffix(text: Str) -> Str? { text.strip_suffix(straight) else text.strip_suffix(curly) }

// Returns the rest of a word that ends with an apostrophe and then `ending`, as "baker's" does with
// "s".
pub fn strip_ending(word: Str, ending: Str) -> Str? {
  from word

  strip_suffix(try word.strip_suffix(ending))
}

// Returns what comes before a word's first apostrophe, or all of it if it has none.
pub fn before_first(word: Str) -> Str { word.cut('\'').0.cut_text(curly).0 }

pub fn straightened(word: Str) -> Text { word.replace(curly, straight) }

// Gives `form` the kind of apostrophe that `word` has, if it has any.
pub fn in_style_of(word: Str, form: Str) -> Text {
  if word.contains(curly) { return form.replace(straight, curly) }
  if word.contains(straight) { straightened(form) } else { form }
}
