test "either kind is found at either end, and inside a word" {
  mark = each("'", "’")
  expect mark.char_list().all(is_apostrophe)
  expect strip_prefix("{mark}s") == "s" and strip_prefix("s{mark}") is none
  expect strip_suffix("s{mark}") == "s" and strip_suffix("{mark}s") is none
  expect strip_ending("baker{mark}s", "s") == "baker" and strip_ending("baker{mark}S", "s") is none
  expect before_first("we{mark}d{mark}ve") == "we"
  expect straightened("isn{mark}t") == "isn't"
  expect in_style_of("isn{mark}t", "a'b’c") == "a{mark}b{mark}c"
}

test "a word with no apostrophe is left as it is" {
  expect strip_ending("bakers", "s") is none
  expect before_first("we") == "we"
  expect in_style_of("is", "a'b’c") == "a'b’c"
}
