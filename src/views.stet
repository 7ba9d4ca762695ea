// The text that a message is read as, and where each part of it came from.

pub data View { text: Text, runs: List<Run>, markup: Markup }

// What's between the runs.
pub type Markup = tags | entities

// The bytes `start..end` of a message, which reach from one tag or entity to the next, and may be
// none at all. They start at `seen_at` in its view.
pub data Run { start: Size, end: Size, seen_at: Size }

pub fn Run.seen_end(self) -> Int { @seen_at + @end - @start }

// The run is the same whole characters in the message and in its view's text.
pub spec fn Run.is_in(self, message: Str, seen: Str) -> Bool {
  @start <= @end
    and message.is_boundary(@start)
    and message.is_boundary(@end)
    and seen.is_boundary(@seen_at)
    and seen.is_boundary(@seen_end())
    and message[@start..@end] == seen[@seen_at..@seen_end()]
}

// The runs are in both texts, and are in order in each.
pub spec fn are_runs(message: Str, seen: Str, runs: [Run]) -> Bool {
  (every run in runs { run.is_in(message, seen) }) and every at, run in runs {
    every before in 0..at {
      runs[before].end <= run.start and runs[before].seen_end() <= run.seen_at
    }
  }
}
