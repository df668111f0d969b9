// The routes that say where an incident may have begun.
import error
import json { Json }
import logging
import server/cached
import server/http { Request, SignedIn }
import server/saved_state { Database }
import server/updates
import server/verbs { Verbs }
import ./answers { Explanation, OriginList, Trail }
import ./facts { Anomaly, Edge, Service, SetAside, Tolerance }
import ./origins { Effort }
import ./queries { Ends, Named }
import ./sharing { Revised }
import ./state { database, Incident, Revision, State }

// These routes may search the whole graph.
pub const searching = http.Options { cpu: 60s, time_limit: 120s }

pub fn add_routes(edit router: http.Router<Text>) {
  router.stream("GET /incidents/:id/events", watch)
  router.with(searching, group => {
    group.read("GET /incidents/:id/origins", origin_list)
    group.read("GET /incidents/:id/explanation", explanation)
    group.read("GET /incidents/:id/path", trail)
  })
}

// No entry is ever out of date, since new data makes a new question. Entries only expire to free
// their memory.
data Question is Json { incident: Text, revision: Revision }
const keep_for = 24h

spec fn is_current(question: Question, id: Str) -> Bool {
  any Database<State>.state returned state {
    question.incident == id and state.revision_of(id) == question.revision
  }
}

spec fn are_stored(edges: [Edge], anomalies: [Anomaly], id: Str) -> Bool {
  any Database<State>.state returned state {
    state.has_edges(edges) and state.has_anomalies(id, anomalies)
  }
}

spec fn are_set_aside(set_aside: [SetAside], id: Str) -> Bool {
  any Database<State>.state returned state { state.has_set_aside(id, set_aside) }
}

spec fn is_stored_mark(reports_refused: Bool, id: Str) -> Bool {
  any Database<State>.state returned state {
    state.incidents.row(id)?.reports_refused == reports_refused
  }
}

spec fn is_stored_tolerance(tolerance_ms: Tolerance, id: Str) -> Bool {
  any Database<State>.state returned state { state.incidents.row(id)?.tolerance_ms == tolerance_ms }
}

spec fn is_reported(anomaly: Anomaly, id: Str, service: Str) -> Bool {
  anomaly.service == service
    and any Database<State>.state returned state { state.has_anomaly(id, anomaly) }
}

// Whether an answer's revision has every change that was stored when its request began.
spec fn is_fresh(revision: Revision, id: Str) -> Bool {
  any Database<State>.state returned state {
    state.revision_of(id) is some(stored)
      and revision.incident >= stored.incident
      and revision.graph >= stored.graph
  }
}

pub fn origin_list(_: SignedIn<Text>, request: Request, id: Str) -> OriginList {
  claim before sharing.answer_since<Text, OriginList>(_, subject, _, _) { subject == id }
  claim if succeeds {
    any sharing.answer_since<Text, OriginList> returned revised {
      revised.answer == result and is_fresh(revised.revision, id)
    }
  }

  wanted = error.found(database.state().revision_of(id))
  found = sharing.answer_since("next_list", "{id}", wanted, () => {
    claim if succeeds {
      any latest_list(_, incident) returned latest { incident == id and latest == result }
    }

    latest_list(request, id)
  })

  found.answer
}

// This reads the state once. Its answer is worked out from all of that state's edges and reports,
// and is kept under that state's revision.
fn latest_list(request: Request, id: Str) -> Revised<OriginList> {
  claim Database.state.calls.size <= 1
  claim before cached.any_answer<Question, OriginList>(_, _, question, _) {
    is_current(question, id)
  }

  claim before answers.origin_list(
    edges, anomalies, set_aside, reports_refused, tolerance_ms, effort,
  ) {
    are_stored(edges, anomalies, id)
      and are_set_aside(set_aside, id)
      and is_stored_mark(reports_refused, id)
      and is_stored_tolerance(tolerance_ms, id)
      and effort == Effort {}
  }

  claim if succeeds {
    any cached.any_answer<Question, OriginList>(_, _, question, _) returned list {
      result == Revised { revision: question.revision, answer: list }
    }
  }

  state = database.state()
  question = Question { incident: id, revision: error.found(state.revision_of(id)) }
  answer = cached.any_answer("origin_lists", keep_for, question, () => {
    claim if succeeds {
      any answers.origin_list returned worked_out { worked_out == result }
    }

    (edges, anomalies) = (state.all_edges(), state.anomalies_of(id))
    set_aside = state.set_aside_in(id)
    Incident { reports_refused, tolerance_ms, .. } = error.found(state.incidents.get(id))
    list = request.compute(
      () => answers.origin_list(
        edges,
        anomalies,
        set_aside,
        reports_refused,
        tolerance_ms,
        Effort {},
      )
    )
    logging.info("worked out origins", [
      ("incident", "{id}"),
      ("undecided", "{list.undecided.size}"),
    ])
    list
  })

  Revised { revision: question.revision, answer }
}

// `why` is none if the service hasn't failed, or its failure `is_set_aside`. `set_aside_count` is
// for the whole incident, and lets a page say what that very explanation left out.
pub data Inquiry is Json { why: Explanation?, is_set_aside: Bool, set_aside_count: Int }

fn explanation(_: SignedIn<Text>, request: Request, id: Str, named: Named) -> Explanation {
  claim if succeeds {
    any inquiry(_, incident, asked) returned found {
      incident == id and asked == named and found.why == result
    }
  }

  found = inquiry(request, id, named)
  if found.is_set_aside {
    fail error.conflict("This failure is set aside.", code: "set_aside")
  }

  error.found(found.why)
}

pub fn inquiry(request: Request, id: Str, named: Named) -> Inquiry {
  claim before sharing.answer_since<(Text, Service), Inquiry>(_, subject, _, _) {
    subject.0 == id and subject.1 == named.service
  }

  claim if succeeds {
    any sharing.answer_since<(Text, Service), Inquiry> returned revised {
      revised.answer == result and is_fresh(revised.revision, id)
    }
  }

  wanted = error.found(database.state().revision_of(id))
  subject: (Text, Service) = (id, named.service)
  found = sharing.answer_since("next_explanation", subject, wanted, () => {
    claim if succeeds {
      any latest_inquiry(_, incident, service) returned latest {
        incident == id and service == named.service and latest == result
      }
    }

    latest_inquiry(request, id, named.service)
  })

  found.answer
}

// This doesn't fail for a service with no explanation. A 404 or a 409 would be shared with no
// revision, even with a caller who had just seen its report or brought it back.
fn latest_inquiry(request: Request, id: Str, service: Service) -> Revised<Inquiry> {
  claim Database.state.calls.size <= 1
  claim before cached.any_answer<(Question, Service), Explanation>(_, _, key, _) {
    is_current(key.0, id) and key.1 == service
  }

  claim before answers.explanation(edges, anomalies, origin, tolerance_ms, effort) {
    are_stored(edges, anomalies, id)
      and is_reported(origin, id, service)
      and is_stored_tolerance(tolerance_ms, id)
      and effort == Effort {}
  }

  claim if succeeds and result.answer.why is some(answer) {
    any cached.any_answer<(Question, Service), Explanation>(_, _, key, _) returned why {
      why == answer and key.0.revision == result.revision
    }
  }

  state = database.state()
  question = Question { incident: id, revision: error.found(state.revision_of(id)) }
  unexplained = Inquiry {
    why: none,
    is_set_aside: state.failure_of(id, service) is :set_aside,
    set_aside_count: state.set_aside_in(id).size,
  }

  :counts(origin) = state.failure_of(id, service)
    else return Revised { revision: question.revision, answer: unexplained }

  why = cached.any_answer("explanations", keep_for, (question, origin.service), () => {
    claim if succeeds {
      any answers.explanation returned worked_out { worked_out == result }
    }

    (edges, anomalies) = (state.all_edges(), state.anomalies_of(id))
    tolerance_ms = error.found(state.incidents.get(id)).tolerance_ms
    request.compute(() => answers.explanation(edges, anomalies, origin, tolerance_ms, Effort {}))
  })

  Revised { revision: question.revision, answer: Inquiry { ..unexplained, why } }
}

// A path, or why there's none to look for. `set_aside` says in words which end is.
pub type Tracing = found(Trail) | set_aside(error.Sentence) | no_report(Service) | not_later

fn trail(_: SignedIn<Text>, request: Request, id: Str, ends: Ends) -> Trail {
  claim if succeeds {
    any tracing(_, incident, asked) returned traced {
      incident == id and asked == ends and traced is :found(it) and it == result
    }
  }

  match tracing(request, id, ends) {
    :found(found) => found
    :set_aside(why) => fail error.conflict(why, code: "set_aside")
    :no_report(_) => fail error.not_found()
    :not_later => fail error.conflict("A service only explains later failures.", code: "not_later")
  }
}

// This is nearly always a single search, so it isn't worth caching.
pub fn tracing(request: Request, id: Str, ends: Ends) -> Tracing {
  claim Database.state.calls.size <= 1
  claim before answers.trail(edges, anomalies, origin, failure, tolerance_ms, effort) {
    are_stored(edges, anomalies, id)
      and is_reported(origin, id, ends.from)
      and is_reported(failure, id, ends.to)
      and is_stored_tolerance(tolerance_ms, id)
      and effort == Effort {}
  }

  claim if succeeds and result is :found(found) {
    any answers.trail returned worked_out { worked_out == found }
  }

  state = database.state()
  if state.failure_of(id, ends.from) is :set_aside {
    return :set_aside("The failure that this path starts from is set aside.")
  }

  if state.failure_of(id, ends.to) is :set_aside {
    return :set_aside("The failure that this path leads to is set aside.")
  }

  :counts(origin) = state.failure_of(id, ends.from) else return :no_report(ends.from)
  :counts(failure) = state.failure_of(id, ends.to) else return :no_report(ends.to)
  if failure.at_ms <= origin.at_ms { return :not_later }

  (edges, anomalies) = (state.all_edges(), state.anomalies_of(id))
  tolerance_ms = error.found(state.incidents.get(id)).tolerance_ms
  :found(
    request.compute(() => answers.trail(edges, anomalies, origin, failure, tolerance_ms, Effort {}))
  )
}

// Work that's shared goes through the cache's JSON too.
pub proof fn shared_answers_read_back(list: Revised<OriginList>, why: Revised<Inquiry>) {
  claim json.try_decode<Revised<OriginList>>(json.encode(list)) == list
  claim json.try_decode<Revised<Inquiry>>(json.encode(why)) == why
}

// Sends a `changed` event at once, and again whenever any of the answers above may have changed.
fn watch(caller: SignedIn<Text>, edit out: http.Stream, id: Str, request: Request) {
  options = updates.Options { heartbeat: 15s }  // live.js gives up on a stream that misses three.
  updates.notify_on_change(request, caller.id, edit out, options, () => {
    revision = error.found(database.state().revision_of(id))

    // The server would take up to 30 seconds to notice that the caller has been removed.
    if database.members().get(caller.id) is none { none } else { some(revision) }
  })
}
