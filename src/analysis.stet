// Looks up where an incident may have begun. src/analysis_routes.stet sends the answers as JSON,
// and src/incident_pages.stet shows them as pages.
import error
import json { Json }
import logging
import server/cached
import server/http { Request }
import server/saved_state { Database }
import ./answers { Explanation, OriginList, Trail }
import ./facts { Anomaly, Edge, Service, SetAside, Tolerance }
import ./origins { Effort }
import ./queries { Ends, Named }
import ./sharing { Revised }
import ./state { database, Incident, Revision, State }

// The options of a route that calls these, since it may search the whole graph.
pub const searching = http.Options { cpu: 60s, time_limit: 120s }

// Why there's no explanation or path to look for.
pub type NoAnswer =
  | candidate_set_aside
  | start_set_aside
  | end_set_aside
  | no_report(Service)
  | not_later(from: Service, to: Service)

pub type Attempt<A> = answered(A) | unanswered(NoAnswer)

// What an incident was judged with. What's stored may have changed since.
pub data Terms { tolerance_ms: Tolerance, set_aside_count: Int, reports_refused: Bool }

// Both parts come from one reading of the state.
pub data Lookup<A> { attempt: Attempt<A>, terms: Terms }

pub Lookup<A: Json> is Json

// A list has its terms in it.
pub fn terms_of_list(list: OriginList) -> Terms {
  OriginList { tolerance_ms, set_aside, reports_refused, .. } = list
  Terms { tolerance_ms, set_aside_count: set_aside.size, reports_refused }
}

fn terms_in(state: State, id: Str) -> Terms {
  Incident { tolerance_ms, reports_refused, .. } = error.found(state.incidents.get(id))
  Terms { tolerance_ms, set_aside_count: state.set_aside_count(id), reports_refused }
}

// No entry is ever out of date, since new data makes a new question. Entries only expire to free
// their memory.
data Question is Json { incident: Text, revision: Revision }
const keep_for = 24h

spec fn is_current(question: Question, id: Str) -> Bool {
  any Database<State>.state returned state {
    question.incident == id and state.revision_of(id) == question.revision
  }
}

spec fn are_stored(edges: [Edge], anomalies: [Anomaly], id: Str) -> Bool {
  any Database<State>.state returned state {
    state.has_edges(edges) and state.has_anomalies(id, anomalies)
  }
}

spec fn are_set_aside(set_aside: [SetAside], id: Str) -> Bool {
  any Database<State>.state returned state { state.has_set_aside(id, set_aside) }
}

spec fn is_stored_mark(reports_refused: Bool, id: Str) -> Bool {
  any Database<State>.state returned state {
    state.incidents.row(id)?.reports_refused == reports_refused
  }
}

spec fn is_stored_tolerance(tolerance_ms: Tolerance, id: Str) -> Bool {
  any Database<State>.state returned state { state.incidents.row(id)?.tolerance_ms == tolerance_ms }
}

spec fn is_reported(anomaly: Anomaly, id: Str, service: Str) -> Bool {
  anomaly.service == service
    and any Database<State>.state returned state { state.has_anomaly(id, anomaly) }
}

// Whether an answer's revision has every change that was stored when its request began.
spec fn is_fresh(revision: Revision, id: Str) -> Bool {
  any Database<State>.state returned state {
    state.revision_of(id) is some(stored)
      and revision.incident >= stored.incident
      and revision.graph >= stored.graph
  }
}

pub fn find_origins(request: Request, id: Str) -> OriginList {
  claim before sharing.answer_since<Text, OriginList>(_, subject, _, _) { subject == id }
  claim if succeeds {
    any sharing.answer_since<Text, OriginList> returned revised {
      revised.answer == result and is_fresh(revised.revision, id)
    }
  }

  wanted = error.found(database.state().revision_of(id))
  found = sharing.answer_since("next_list", "{id}", wanted, () => {
    claim if succeeds {
      any latest_list(_, incident) returned latest { incident == id and latest == result }
    }

    latest_list(request, id)
  })

  found.answer
}

// This reads the state once. Its answer is worked out from all of that state's edges and reports,
// and is kept under that state's revision.
fn latest_list(request: Request, id: Str) -> Revised<OriginList> {
  claim Database.state.calls.size <= 1
  claim before cached.any_answer<Question, OriginList>(_, _, question, _) {
    is_current(question, id)
  }

  claim before answers.origin_list(
    edges, anomalies, set_aside, reports_refused, tolerance_ms, effort,
  ) {
    are_stored(edges, anomalies, id)
      and are_set_aside(set_aside, id)
      and is_stored_mark(reports_refused, id)
      and is_stored_tolerance(tolerance_ms, id)
      and effort == Effort {}
  }

  claim if succeeds {
    any cached.any_answer<Question, OriginList>(_, _, question, _) returned list {
      result == Revised { revision: question.revision, answer: list }
    }
  }

  state = database.state()
  question = Question { incident: id, revision: error.found(state.revision_of(id)) }
  answer = cached.any_answer("origin_lists", keep_for, question, () => {
    claim if succeeds {
      any answers.origin_list returned worked_out { worked_out == result }
    }

    (edges, anomalies) = (state.all_edges(), state.anomalies_of(id))
    set_aside = state.set_aside_in(id)
    Incident { reports_refused, tolerance_ms, .. } = error.found(state.incidents.get(id))
    list = request.compute(
      () => answers.origin_list(
        edges,
        anomalies,
        set_aside,
        reports_refused,
        tolerance_ms,
        Effort {},
      )
    )
    logging.info("worked out origins", [
      ("incident", "{id}"),
      ("undecided", "{list.undecided.size}"),
    ])
    list
  })

  Revised { revision: question.revision, answer }
}

pub fn find_explanation(request: Request, id: Str, named: Named) -> Lookup<Explanation> {
  claim before sharing.answer_since<(Text, Service), Lookup<Explanation>>(_, subject, _, _) {
    subject.0 == id and subject.1 == named.service
  }

  claim if succeeds {
    any sharing.answer_since<(Text, Service), Lookup<Explanation>> returned revised {
      revised.answer == result and is_fresh(revised.revision, id)
    }
  }

  wanted = error.found(database.state().revision_of(id))
  subject: (Text, Service) = (id, named.service)
  found = sharing.answer_since("next_explanation", subject, wanted, () => {
    claim if succeeds {
      any latest_explanation(_, incident, service) returned latest {
        incident == id and service == named.service and latest == result
      }
    }

    latest_explanation(request, id, named.service)
  })

  found.answer
}

// This doesn't fail for a service with no explanation. A 404 or a 409 would be shared with no
// revision, even with a caller who had just seen its report or brought it back.
fn latest_explanation(request: Request, id: Str, service: Service) -> Revised<Lookup<Explanation>> {
  claim Database.state.calls.size <= 1
  claim before cached.any_answer<(Question, Service), Explanation>(_, _, key, _) {
    is_current(key.0, id) and key.1 == service
  }

  claim before answers.explanation(edges, anomalies, origin, tolerance_ms, effort) {
    are_stored(edges, anomalies, id)
      and is_reported(origin, id, service)
      and is_stored_tolerance(tolerance_ms, id)
      and effort == Effort {}
  }

  claim if succeeds and result.answer.attempt is :answered(answer) {
    any cached.any_answer<(Question, Service), Explanation>(_, _, key, _) returned why {
      why == answer and key.0.revision == result.revision
    }
  }

  state = database.state()
  question = Question { incident: id, revision: error.found(state.revision_of(id)) }
  terms = terms_in(state, id)
  attempt: Attempt<Explanation> = match state.failure_of(id, service) {
    :set_aside => :unanswered(:candidate_set_aside)
    :no_report => :unanswered(:no_report(service))
    :counts(origin) => :answered(
      cached.any_answer("explanations", keep_for, (question, origin.service), () => {
        claim if succeeds {
          any answers.explanation returned worked_out { worked_out == result }
        }

        (edges, anomalies) = (state.all_edges(), state.anomalies_of(id))
        request.compute(
          () => answers.explanation(edges, anomalies, origin, terms.tolerance_ms, Effort {})
        )
      })
    )
  }

  Revised { revision: question.revision, answer: Lookup { attempt, terms } }
}

// This isn't cached or shared, since it usually takes one search, or two with a tolerance. It only
// repeats a list's searches if one of those gives up.
pub fn find_path(request: Request, id: Str, ends: Ends) -> Lookup<Trail> {
  claim Database.state.calls.size <= 1
  claim before answers.trail(edges, anomalies, origin, failure, tolerance_ms, effort) {
    are_stored(edges, anomalies, id)
      and is_reported(origin, id, ends.from)
      and is_reported(failure, id, ends.to)
      and is_stored_tolerance(tolerance_ms, id)
      and effort == Effort {}
  }

  claim if succeeds and result.attempt is :answered(found) {
    any answers.trail returned worked_out { worked_out == found }
  }

  state = database.state()
  terms = terms_in(state, id)
  attempt: Attempt<Trail> = match (state.failure_of(id, ends.from), state.failure_of(id, ends.to)) {
    (:set_aside, _) => :unanswered(:start_set_aside)
    (_, :set_aside) => :unanswered(:end_set_aside)
    (:no_report, _) => :unanswered(:no_report(ends.from))
    (_, :no_report) => :unanswered(:no_report(ends.to))
    (:counts(origin), :counts(failure)) if failure.at_ms <= origin.at_ms =>
      :unanswered(:not_later(ends.from, ends.to))
    (:counts(origin), :counts(failure)) => {
      (edges, anomalies) = (state.all_edges(), state.anomalies_of(id))
      :answered(
        request.compute(
          () => answers.trail(edges, anomalies, origin, failure, terms.tolerance_ms, Effort {})
        )
      )
    }
  }

  Lookup { attempt, terms }
}

// Work that's shared goes through the cache's JSON too.
pub proof fn shared_answers_read_back(
  list: Revised<OriginList>,
  why: Revised<Lookup<Explanation>>,
) {
  claim json.try_decode<Revised<OriginList>>(json.encode(list)) == list
  claim json.try_decode<Revised<Lookup<Explanation>>>(json.encode(why)) == why
}
