// The routes that say in JSON where an incident may have begun, and when that may have changed.
import error
import server/http { Request, SignedIn }
import server/updates
import server/verbs { Verbs }
import ./analysis { NoAnswer }
import ./answers { Explanation, OriginList, Trail }
import ./queries { Ends, Named }
import ./state { database }

pub fn add_routes(edit router: http.Router<Text>) {
  router.stream("GET /incidents/:id/events", watch)
  router.with(analysis.searching, group => {
    group.read("GET /incidents/:id/origins", origins_json)
    group.read("GET /incidents/:id/explanation", explanation_json)
    group.read("GET /incidents/:id/path", path_json)
  })
}

fn origins_json(_: SignedIn<Text>, request: Request, id: Str) -> OriginList {
  claim if succeeds {
    any analysis.find_origins(_, incident) returned list { incident == id and list == result }
  }

  analysis.find_origins(request, id)
}

fn explanation_json(_: SignedIn<Text>, request: Request, id: Str, named: Named) -> Explanation {
  claim if succeeds {
    any analysis.find_explanation(_, incident, asked) returned found {
      incident == id and asked == named and found.attempt is :answered(it) and it == result
    }
  }

  match analysis.find_explanation(request, id, named).attempt {
    :answered(explanation) => explanation
    :unanswered(why) => fail refusal(why)
  }
}

fn path_json(_: SignedIn<Text>, request: Request, id: Str, ends: Ends) -> Trail {
  claim if succeeds {
    any analysis.find_path(_, incident, asked) returned found {
      incident == id and asked == ends and found.attempt is :answered(it) and it == result
    }
  }

  match analysis.find_path(request, id, ends).attempt {
    :answered(trail) => trail
    :unanswered(why) => fail refusal(why)
  }
}

fn refusal(why: NoAnswer) -> error.Error {
  match why {
    :candidate_set_aside => error.conflict("This failure is set aside.", code: "set_aside")
    :start_set_aside =>
      error.conflict("The failure that this path starts from is set aside.", code: "set_aside")
    :end_set_aside =>
      error.conflict("The failure that this path leads to is set aside.", code: "set_aside")
    :no_report(_) => error.not_found()
    :not_later(_, _) => error.conflict("A service only explains later failures.", code: "not_later")
  }
}

// Sends a `changed` event at once, and again whenever any of the answers above may have changed.
fn watch(caller: SignedIn<Text>, edit out: http.Stream, id: Str, request: Request) {
  options = updates.Options { heartbeat: 15s }  // live.js gives up on a stream that misses three.
  updates.notify_on_change(request, caller.id, edit out, options, () => {
    revision = error.found(database.state().revision_of(id))

    // The server would take up to 30 seconds to notice that the caller has been removed.
    if database.members().get(caller.id) is none { none } else { some(revision) }
  })
}
