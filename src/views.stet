// The text that a message is read as, and where each part of it came from.
import ./entities
import ./promises { has_no_entity, has_no_tag }
import ./tags

pub data View { text: Text, runs: List<Run>, markup: Markup }

// What's between the runs.
pub type Markup = tags | entities

// The bytes `start..end` of a message, which reach from one tag or entity to the next, and may be
// none at all. They start at `seen_at` in its view.
pub data Run { start: Size, end: Size, seen_at: Size }

pub fn Run.seen_end(self) -> Int { @seen_at + @end - @start }

// The run is the same whole characters in the message and in its view's text.
pub spec fn Run.is_in(self, message: Str, seen: Str) -> Bool {
  @start <= @end
    and message.is_boundary(@start)
    and message.is_boundary(@end)
    and seen.is_boundary(@seen_at)
    and seen.is_boundary(@seen_end())
    and message[@start..@end] == seen[@seen_at..@seen_end()]
}

// The runs are in both texts, and are in order in each.
pub spec fn are_runs(message: Str, seen: Str, runs: [Run]) -> Bool {
  (every run in runs { run.is_in(message, seen) }) and every at, run in runs {
    every before in 0..at {
      runs[before].end <= run.start and runs[before].seen_end() <= run.seen_at
    }
  }
}

// The view's runs are in the message, and have none of its markup. A message with no such markup is
// one run, and is its own view.
pub spec fn View.is_of(self, message: Str) -> Bool {
  are_runs(message, @text, @runs)
    and (every run in @runs { @markup.is_around(message, run) })
    and (@runs.size == 1) == @markup.is_absent(message)
    and if @markup.is_absent(message) { @text == message }
}

// Returns the message with each tag, or each entity, replaced by what it's read as.
pub fn of(message: Str, markup: Markup) -> View {
  claim result.markup == markup and result.is_of(message)

  var text = "", runs = List<Run>(), done = 0
  while markup.find(message, done) is some((open, close)) {
    decreases message.size - done
    invariant markup.may_start_run(message, done)
    invariant are_runs(message, text, runs)
    invariant if runs.is_empty() { done == 0 and text == "" } else { not markup.is_absent(message) }
    invariant every run in runs { run.end <= done and markup.is_around(message, run) }

    runs.push(Run { start: done, end: open, seen_at: text.size })
    text += message[done..open]
    text += markup.reading(message[open..close + 1])
    done = close + 1
  }

  runs.push(Run { start: done, end: message.size, seen_at: text.size })
  text += message[done..]
  View { text, runs, markup }
}

// Returns the first and the last byte of the first tag or entity that starts at `from` or later.
fn Markup.find(self, message: Str, from: Size) -> (Size, Size)? {
  match self {
    :tags => tags.find(message, from)
    :entities => entities.find(message, from)
  }
}

fn Markup.reading(self, written: Str) -> Str {
  match self {
    :tags => tags.reading(written)
    :entities => entities.reading(written)
  }
}

pub spec fn Markup.is_absent(self, message: Str) -> Bool {
  match self {
    :tags => has_no_tag(message)
    :entities => has_no_entity(message)
  }
}

// The run has no byte of this markup. A run between tags also reaches all the way to them.
pub spec fn Markup.is_around(self, message: Str, run: Run) -> Bool {
  match self {
    :tags => tags.is_outside(message, run.start, run.end) and tags.is_between_tags(message, run)
    :entities => entities.is_outside(message, run.start, run.end)
  }
}

spec fn Markup.may_start_run(self, message: Str, at: Int) -> Bool {
  match self {
    :tags => at == 0 or message.get(at - 1) == '>'
    :entities => entities.is_outside(message, at, at)
  }
}
