// Working out the odds while the screen is open. The limits in draw.stet are on one group's
// weights, and draws that are nested or share many items can take minutes without passing them.
import cores
import tasks
import ./survey { Rated, Survey }
import ./tables { Tables }

// The largest single draws take up to about 12 seconds.
pub const default_limit = 20s

pub data TooSlow {}

// Gives up after this long. It runs on another thread, so that a signal ends it too, in
// time to rescue unsaved changes.
pub fn survey_within(limit: Duration, draft: Tables, known: [Frozen<Rated>]) -> Frozen<Survey> {
  claim if succeeds { result.tables == draft }

  finished = tasks.limit_waits(limit, () => cores.compute(() => Frozen.of(Survey(draft, known))))
  finished else fail TooSlow {}
}
