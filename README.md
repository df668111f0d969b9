# Failure Origin Finder

An HTTP service that names the services where an outage may have begun. Engineers keep a call graph, monitoring agents report each service's first anomaly, and responders watch a page that updates itself.

A failed service is a possible origin if each later failure has a path from it whose summed least and greatest delays enclose that failure's delay. NOTES.md says how we read that rule.

## Running it

    stet build
    ADMIN_NAME=root ADMIN_PASSWORD='a long password' tmp/main

It listens on http://127.0.0.1:8080 and keeps its data in data/, unless you set `HOST`, `PORT` or `DATA`. The admin is created on the first start. In another shell:

    api() { path=$1; shift; curl -s -b /tmp/cookies -c /tmp/cookies "127.0.0.1:8080$path" "$@"; }
    field() { sed "s/.*\"$1\":\"\([^\"]*\)\".*/\1/"; }

    api /login --json '{"name": "root", "password": "a long password"}'
    api /edges --json '{"edges": [{"from": "db", "to": "web", "least_ms": 10, "greatest_ms": 20}]}'
    key=$(api /agents --json '{"label": "probe"}' | field key)
    id=$(api /incidents --json '{"title": "Checkout is down"}' | field id)

    report() { curl -s 127.0.0.1:8080/incidents/$id/anomalies -H "Authorization: Bearer $key" --json "$1"; }
    report '{"service": "db", "at_ms": 1800000000000}'
    report '{"service": "web", "at_ms": 1800000000015}'

    api /incidents/$id/origins
    api "/incidents/$id/explanation?service=db"

To watch the incident, open http://127.0.0.1:8080 in a browser and log in.

## Routes
**An edge points the way that a failure spreads,** which is usually from the service that's called to its caller. Times are Unix milliseconds.

People send the cookie from `/login`, and agents send their key as a bearer token. Engineers can do all that responders can, and admins all that engineers can.

| Route | Who | What it does |
|-|-|-|
| `POST /login`, `/logout`, `/password` | People | Logging in takes `name` and `password`. Changing a password takes `password` and `new_password` |
| `GET`, `POST /people`, `DELETE /people/:id` | Admins | A new person has a `name`, a `password` and a `role`: `responder`, `engineer` or `admin` |
| `GET`, `POST /agents`, `DELETE /agents/:id` | Engineers | Lists, makes and revokes keys. A new one takes a `label`, and your `password` if you logged in over ten minutes ago. It's shown once |
| `GET /edges?cursor=&limit=` | Responders | A page of edges. Its `next` is the following page's cursor |
| `POST /edges`, `DELETE /edges?from=&to=` | Engineers | Adds or replaces up to 5,000 `edges`, or removes one |
| `GET /incidents?cursor=`, `POST /incidents` | Responders, agents | Lists incidents, newest first, or opens one with a `title` |
| `DELETE /incidents/:id` | Engineers | Removes it and its anomalies |
| `POST /incidents/:id/anomalies` | Agents | Reports a `service` and its `at_ms`. The earliest report is kept and returned |
| `GET /incidents/:id/anomalies` | Responders | Each first anomaly, and the id of the key that reported it |
| `DELETE /incidents/:id/anomalies?service=` | Engineers | Removes a wrong report |
| `GET /incidents/:id/origins` | Responders | The failed services, as `origins`, `ruled_out` and `undecided`, and whether the list `is_complete` |
| `GET /incidents/:id/explanation?service=` | Responders | Each later failure's `outcome` for that candidate: `explained`, `no_path`, `too_soon`, `too_late`, `no_path_fits` or `undecided` |
| `GET /incidents/:id/path?from=&to=` | Responders | The edges of the path that explains one failure |
| `GET /incidents/:id/events` | Responders | A server-sent `changed` event at once, and whenever the incident's anomalies or the graph change |

The quotas are 50,000 edges, 1,000 failed services in an incident, 10,000 incidents and 10,000 keys. A service's name has up to 200 bytes, and an edge's delay is up to 30 days. At those sizes a new list took 1 to 11 seconds, and a repeat a few milliseconds. With 2,000 edges and 100 failures, it usually takes under 50 ms.

## How it's checked
**Proved**
- A path passes the path check exactly when it leads from the origin to the failure, visits no service twice, and has summed delays that enclose the failure's delay. Those sums are exact, can't overflow, and are below 2^53. No path passes for a failure that came before the origin's.
- For the edges and anomalies that it's given, the origin list names a service only if each later failure has such a path. This holds because every path that the search finds is checked on every call.
- A report leaves the earlier of its own time and the stored one, and no change moves a stored time later.
- Every change to an edge or an anomaly raises a revision number, unless it removes the whole incident.

**Checked on every change:** only engineers change the graph or remove data, agents report only under their own keys, and edges, anomalies and incidents stay within their quotas.

**Only tested**
- That every service that qualifies is named or listed as undecided, and that each reason is true. Tests compare them with a model that lists every path of small random graphs.
- The search's own sums, which would fail the request and never wrap. test/largest.stet runs the largest graph with the longest delays.
- Reading the stored graph, the cache that's keyed by those revisions, the events, the JSON and the pages' HTML.
- Roles and revoked keys, and that reports survive races, crashes and disk faults.

The script that reloads an open page, src/live.js, has no automated test.
