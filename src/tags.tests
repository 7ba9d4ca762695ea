import ./views { View }

fn view(message: Str) -> View { views.of(message, :tags) }

fn has_any(message: Str) -> Bool { find(message, 0) is not none }

test "a tag isn't seen" {
  tag = each("<b>", "</B>", "<z/>", "<a href='/x?y=é'\n>", `<a title="{count}">`, "<i, or so >")
  expect has_any(tag) and view("x{tag}y{tag}").text == "xy"
}

test "any other angle bracket is text" {
  text = each("", "<", ">", "<>", "</", "</>", "<b", "< b>", "<3>", "<//b>", "<é>", "<!-- b -->")
  expect not has_any(text) and view(text).text == text
}

test "a tag has no angle bracket inside it" {
  expect view("<a <b>c>").text == "<a c>"
  expect view("<<b>i>").text == "<i>"
  expect view("<a title='x>y'>").text == "y'>"
}

test "a tag is a line break if its whole name is listed" {
  for name in "br p div li td h1 h2 h3 h4 h5 h6 BR Div H6".words() {
    for tag in ["<{name}>", "</{name}>", "<{name}/>", "<{name} id=a>", "<{name}-note>"] {
      expect view("x{tag}y").text == "x\ny"
    }
  }

  for name in "pre link h h0 h7 h10 hr th tr ul pé dİv".words() {
    expect view("x<{name} br>y").text == "xy"
  }
}

test "a run says where it is in the message and in the view" {
  expect view("é<br>ab</b>").runs == [
    Run { start: 0, end: 2, seen_at: 0 },
    Run { start: 6, end: 8, seen_at: 3 },
    Run { start: 12, end: 12, seen_at: 5 },
  ]
}
