// Lets callers who want the same answer share the work, even while its data keeps changing.
// Otherwise each would ask about a newer revision than the last, and begin a search of their own.
import error
import json { Json }
import server/cached
import ./state { Revision }

// An answer, and the revision that it was worked out from.
pub data Revised<A> { revision: Revision, answer: A }

pub Revised<A: Json> is Json

// Returns an answer from the `wanted` revision or a newer one. `latest` answers from the data as it
// is then, and only runs once at a time for each name and subject.
pub fn answer_since<S: Json + Equal, A: Json + Equal + Owned>(
  name: Literal,
  subject: S,
  wanted: Revision,
  latest: fn() -> Revised<A> fails error.Error,
) -> Revised<A> {
  claim if succeeds { result.revision.includes(wanted) }
  claim if succeeds {
    any cached.any_answer<S, Revised<A>>(_, _, question, _) returned shared {
      question == subject and shared == result
    }
  }

  // With no time to live, the cache only has callers wait for work that's under way. If that began
  // too long ago, the next to begin will do.
  loop {
    found = cached.any_answer(name, 0s, subject, latest)
    if found.revision.includes(wanted) { return found }
  }
}
