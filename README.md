# Failure Origin Finder

An HTTP service that names the services where an outage may have begun. Engineers keep a call graph, monitoring agents report each service's first anomaly, and responders watch a page that updates itself.

A failed service is a possible origin if each later failure has a path from it whose summed least and greatest delays enclose that failure's delay. NOTES.md says how we read that rule. Real evidence is noisy, so responders can give an incident a tolerance, and set unrelated failures aside.

## Running it

    stet build
    ADMIN_NAME=root ADMIN_PASSWORD='a long password' tmp/main

It listens on http://127.0.0.1:8080 and keeps its data in data/, unless you set `HOST`, `PORT` or `DATA`. The admin is created on the first start. In another shell:

    api() { path=$1; shift; curl -s -b /tmp/cookies -c /tmp/cookies "127.0.0.1:8080$path" "$@"; }
    field() { sed "s/.*\"$1\":\"\([^\"]*\)\".*/\1/"; }

    api /login --json '{"name": "root", "password": "a long password"}'
    api /edges --json '{"edges": [{"from": "db", "to": "web", "least_ms": 10, "greatest_ms": 20}]}'
    key=$(api /agents --json '{"label": "probe"}' | field key)
    id=$(api /incidents --json '{"title": "Checkout is down"}' | field id)

    report() { curl -s 127.0.0.1:8080/incidents/$id/anomalies -H "Authorization: Bearer $key" --json "$1"; }
    report '{"service": "db", "at_ms": 1800000000000}'
    report '{"service": "web", "at_ms": 1800000000015}'

    api /incidents/$id/origins
    api "/incidents/$id/explanation?service=db"

To watch the incident, open http://127.0.0.1:8080 in a browser and log in.

### Choosing a tolerance
With a tolerance, a path also fits a delay that lies up to that far outside its summed delays. It counts once for the whole path. Set it to **the most by which the difference between two reported times can be wrong:**

- Clocks that are each up to 100 ms off, either way, need 200 ms.
- An agent that looks once a second reports a failure up to a second late, which needs 1,000 ms.
- Add those up, so both together need 1,200 ms.

Too little can rule out the true origin, and too much names services that only fit by chance. A wider tolerance never rules out a service that qualified, so if nothing plausible is named, widen it in steps. A candidate's explanation shows how far each delay missed. Noise can also make a victim seem to fail before its cause, so look at every origin that `may_be_first`, which the page puts in its top group.

### Setting a failure aside
A tolerance doesn't help with an unrelated alarm that no path leads to. Set it aside from the incident's page, which lists it with your name and can bring it back. It's then not a candidate, needn't be explained and doesn't count as earlier or later, though paths may still pass through its service. It's still stored, and counts toward the incident's 1,000. Reports with the same or a later time leave it aside. An earlier time brings it back, and so does deleting the report and sending it again.

Everyone shares an incident's tolerance and what's set aside, and each of its pages says when there's either.

### Merging two incidents
If two incidents are one outage, each list judges only its own half. An engineer can move the duplicate's reports into the one to keep, which removes the duplicate and can't be undone:

    api /incidents/$id/merge --json "{\"from\": \"$duplicate\"}"

- A moved report keeps its time and its agent, even if that key has been revoked. Where both have a service, the earlier time wins, and on a tie the kept incident's report stays.
- But if the two times differ and just one of the reports is set aside, the other wins, even if it's later.
- A report that moves in isn't set aside, even if it was in the duplicate. One that stays is as it was.
- The kept incident keeps its id, title, opening time and tolerance, and its open pages follow the merge. It has `reports_refused` if either incident did.
- If together they have over 1,000 failed services, the merge gets 409 and changes nothing. Remove the reports that you don't need, and try again.

The duplicate is then just like a deleted incident, and its open pages say that it's gone. **An agent that gets 404 for a report should list the incidents, with `GET /incidents`, and report to the one that was kept.**

### When someone is removed
The keys that they made keep working, and they may have kept a copy. So replace each live key that has `creator_removed` true in `GET /agents`: make a new one, give it to the agent, and revoke the old one.

### If an admin's account is stolen
Another admin can remove it, which ends its sessions and its password at once. If the thief has removed the others, restart with an `ADMIN_NAME` that nobody has ever had, and a new `ADMIN_PASSWORD`. Log in as that admin, and remove the stolen account and anyone whom it added. The thief can remove you too until then, so do it while they can't reach the server. Then replace their keys, as above. A restart never brings back an admin who was removed.

### If reports fill the memory
There's no quota on all reports together, and within the other quotas agents can store millions. Once they fill the memory, a person who is already logged in can still open an incident. But reports and setting a failure aside get 507, and lists, logins, merges and even deletions may get 503.

1. Restart the server with more memory, as in `STET_MEMORY=8G`. Without that setting it may already use all that the machine or container has, so give that more, or move data/ to a larger one.
2. As an engineer, revoke the key that's sending too much, or it will fill the memory again. `GET /incidents/:id/anomalies` has the key behind each report, and `DELETE /agents/:id` revokes it.
3. Delete the incidents that you don't need, with `DELETE /incidents/:id`. Revoking a key or setting a failure aside frees nothing.
4. Restart with the usual limit, and have agents send again what got 507. Those reports weren't stored.

A report that gets 507 sets `reports_refused` on its incident, so that its list and its pages say that something is missing. **If even that mark can't be saved,** because the store's small reserve is used up or the disk takes no writes at all, the agent still gets 507, and the list may say that it's complete.

## Routes
**An edge points the way that a failure spreads,** which is usually from the service that's called to its caller. Times are Unix milliseconds.

People send the cookie from `/login`, and agents send their key as a bearer token. Engineers can do all that responders can, and admins all that engineers can.

| Route | Who | What it does |
|-|-|-|
| `POST /login`, `/logout`, `/password` | People | Logging in takes `name` and `password`. Changing a password takes `password` and `new_password` |
| `GET`, `POST /people`, `DELETE /people/:id` | Admins | A new person has a `name`, a `password` and a `role`: `responder`, `engineer` or `admin`. An admin can remove anyone else, even the admin from the settings, and gets 403 for themselves |
| `GET`, `POST /agents`, `DELETE /agents/:id` | Engineers | Lists, makes and revokes keys. A new one takes a `label`, and your `password` if you logged in over ten minutes ago. It's shown once. Each listed key has its `creator`'s id, and `creator_removed` |
| `GET /edges?cursor=&limit=` | Responders | A page of edges. Its `next` is the following page's cursor |
| `POST /edges`, `DELETE /edges?from=&to=` | Engineers | Adds or replaces up to 5,000 `edges` in a body of up to 4 MiB, or removes one |
| `GET /incidents?cursor=`, `POST /incidents` | Responders, agents | Lists incidents, newest first, or opens one with a `title` and, if you like, a `tolerance_ms` (default 0) |
| `POST /incidents/:id/tolerance` | Responders | Changes its `tolerance_ms`, a whole number from 0 to 3,600,000 |
| `DELETE /incidents/:id` | Engineers | Removes it and its anomalies |
| `POST /incidents/:id/merge` | Engineers | Moves in the reports of the duplicate whose id is `from`, removes that, and answers 204. It's 404 if either doesn't exist, 400 if `from` is missing or is the incident itself, and 409 if the reports wouldn't fit |
| `POST /incidents/:id/anomalies` | Agents | Reports a `service` and its `at_ms`. The earliest report is kept and returned |
| `GET /incidents/:id/anomalies` | Responders | Each first anomaly, and the id of the key that reported it |
| `DELETE /incidents/:id/anomalies?service=` | Engineers | Removes a wrong report |
| `POST /incidents/:id/set_aside` | Responders | Sets aside the failure with this `service` and `at_ms`. It's 404 if there's no report, and 409 if the stored time differs |
| `DELETE /incidents/:id/set_aside?service=` | Responders | Brings it back. It's 404 if it isn't set aside |
| `GET /incidents/:id/origins` | Responders | The failed services, as `origins`, `ruled_out`, `undecided` and `set_aside`, with `reports_refused` (below). The list `is_complete` if that's false and nothing is undecided. A candidate `may_be_first` unless a failure came more than the tolerance before it. One that's set aside has the name of the person that it was set aside `by` |
| `GET /incidents/:id/explanation?service=` | Responders | Each later failure's `outcome` for that candidate: `explained`, `no_path`, `too_soon`, `too_late`, `no_path_fits` or `undecided` |
| `GET /incidents/:id/path?from=&to=` | Responders | The edges of the path that explains one failure |
| `GET /incidents/:id/events` | Responders | A server-sent `changed` event at once, and whenever the incident's anomalies, its tolerance, what's set aside, its `reports_refused` or the graph change |

Each list, explanation and path has the `tolerance_ms` that it was judged with. Its sums, bounds and delays aren't adjusted by that. The explanation of a failure that's set aside, or a path from or to it, gets 409 with the error `set_aside`.

The quotas are 50,000 edges, 1,000 failed services in an incident, 10,000 incidents and 10,000 keys. A service's name has up to 200 bytes, and an edge's delay is up to 30 days. At those sizes a new list took 1 to 15 seconds, and a repeat a few milliseconds. If the data changed while a list was being worked out, a request waits for that one and then the next, however many others are waiting. With 2,000 edges and 100 failures, it usually takes under 50 ms.

The last 1,000 places for incidents are kept for people. Once 9,000 are stored, whoever opened them, an agent that opens one gets 409. It can still list them, and report to any.

A full incident answers 409 to a report of another service, and doesn't store it. From then on its list has `reports_refused` true, and its pages warn that the true origin may be among the failures that were turned away. The same happens if a report gets 507, because the server's memory or disk is full. That stays even if room is made, since nobody can know that everything was sent again.

## How it's checked
The proofs cover how stored data may change, and how it becomes a JSON answer. **They stop short of both ends:** it's only tested that each route makes the change that was asked for, that a request gets an answer and not an error, and that the pages show it rightly and stay up to date.

Below, a *failure* is a stored report that isn't set aside. A *path* follows the graph's edges, and visits no service twice. It *fits* a failure if the delay lies between its summed least and greatest delays, give or take the tolerance that the answer states. A failed service *qualifies* if each later failure has a path from it that fits. With no tolerance, that's the rule in SPEC.md.

**Proved of every list**
- Each failed service is named as an origin, ruled out or undecided. One that's named qualifies, and one that's ruled out doesn't.
- The reports that are set aside are all in `set_aside`, with their stored times and names. Nothing else is.
- A service `may_be_first` just when no failure came more than the tolerance before it.
- A service that qualifies still does with a wider tolerance, or with other failures set aside.
- A list `is_complete` just when nothing is undecided and its incident doesn't have `reports_refused`. That doesn't prove that every report was stored: setting `reports_refused` is only tested, and after a 507 even that may not be saved.
- A service is always named if paths lead from it to each later failure, and they all fit. So where there's at most one path between any two services, each that qualifies is named.
- A service is undecided only if trying every path to its later failures could take over 50,000 steps, however hard the other services are. This is a weak promise, since a few dozen services with several paths between them can already take that many. It's still ruled out if a failure that it doesn't explain can be searched in full with an equal share of those steps.

**Proved of every explanation and path**
- An explanation has each later failure, with its true delay. Its `standing` is `ruled_out` if any is shown to have no path that fits, or else `undecided` if any is undecided, or else `origin`.
- Each `outcome` is true, and so is the reason that a list gives for ruling a service out:
  - `explained`: a path fits, and has the sums that are shown.
  - `no_path`: no path leads there.
  - `too_soon`, `too_late`: no path is quicker, or slower, than the bound that's shown, and the delay misses that by more than the tolerance.
  - `no_path_fits`: no path fits.
  - `undecided`: trying every path to this one failure could take over 50,000 steps. It's never this if paths lead there and they all fit.
- If any path fits a failure without the tolerance, the one that's shown does too, unless trying every path to that failure could take over 50,000 steps.
- A path that's shown leads from the origin to the failure, has the sums that are shown, and fits. No path fits a failure that came before the origin's, whatever the tolerance.

**Proved of all three**
- Sums of delays are exact, and never overflow. They're below 2^53, so JavaScript reads them exactly too.
- An answer uses the whole graph and the incident's reports and tolerance, as they all stood at one moment.
- Even from the cache, an answer is never older than the data was when its request began.

**Proved of changes**
- Saving a report keeps the earlier of its time and the stored one. A stored time never moves later, unless its report is deleted and sent again, or it's set aside and a merge replaces it with one that isn't.
- A failure is set aside only if the time that's given is the stored one. A report that's new or has a new time never starts out set aside.
- Once an incident has `reports_refused`, it keeps it.
- A merge leaves each service of either incident with its earlier report, or on a tie the kept incident's. If the times differ and just one report is set aside, it leaves the other, so a failure never gives way to a report at another time that was set aside. It invents no service, time or agent. A report that moves in isn't set aside, and one that stays is unchanged.
- The kept incident keeps its title, opening time and tolerance, and has `reports_refused` just if either did. The duplicate and its reports are gone, and no other incident changes.
- A merge that's refused changes nothing. That two incidents are refused only if they'd pass 1,000 failed services is only tested.

**Checked on every call,** since the proofs above rest on it: each path that the search finds, each whose edges are shown, and the graph library's dominators, components, reached nodes and shortest paths. If one were wrong in a way that could make an answer false, the request would fail with 500.

**Checked on every change:** only engineers change the graph, remove data or merge, agents report only under their own keys, a person adds a report only by moving it from an incident that the same change removes, only people change a tolerance, set a failure aside or bring one back without an earlier time, no agent takes one of the last 1,000 places for incidents, and edges, anomalies and incidents stay within their quotas.

**Assumed:** the store does what its authors say, the cache only returns what was kept under the same key, and a removed incident's id is never used again.

**Only tested**
- That those checks always pass, and that answers come in time. Tests compare verdicts with a model that lists every path, on graphs of up to 40 services with delays of up to 30 days, with and without a tolerance. Others try tangles of 150 services, with clocks that are off too, and test/largest.stet runs the largest graph through the built server.
- That an origin which a list names has an explanation that agrees, and a path for each later failure. Tests draw graphs and tiny budgets, so that many searches give up.
- That a failure which is `explained` with no tolerance is shown to fit without one, however hard it is to search for.
- That outages on graphs of 500 services are settled as often with least delays of 0 as with 1 ms.
- That services which could take over 50,000 steps are mostly settled anyway, that lists are earliest first, that a `too_soon` bound is exactly the quickest path's, and that the reason is `no_path` whenever there's none.
- That requests which wait at the same time share the work, even while reports arrive.
- That the server's replies follow the model through edits and crashes, the events, and the wording of the pages' HTML.
- The statuses of the routes for the two controls, whose name is in `by`, and that both controls survive races, crashes and disk faults.
- The pages' forms, their top group, and that they say when there's a tolerance, when something is set aside and when a path fits only by the tolerance. A half-typed tolerance is safe because its field is outside the part that src/live.js replaces, which is tested in the HTML.
- That a page says so if its incident or its report is gone, or its path's ends are out of order.
- That a report to a full incident marks it before the agent is told, through races, crashes and disk faults, and that a bad request doesn't. test/refused_report.stet does the same for a 507, on the built server with its memory full.
- That a merge is whole or absent after crashes and disk faults, and loses nothing when it races with a report or another merge. An agent whose report is turned away just as its incident is merged gets 404, and isn't told that it's full. test/largest_merge.stet merges full incidents through the built server.
- That a person can open incidents after an agent has filled the memory with reports, and that the steps above recover from that, which test/full_memory.stet tries on the built server.
- That a removed person is shut out, and that an admin is left even if several remove each other at once.
- Roles, revoked keys and `creator_removed`, and that reports survive races, crashes and disk faults.
- The script that keeps an open page up to date, src/live.js, and its warning. test/live.py runs it on a fake page, through every order of up to five changes, replies, failures, silences, waits and switches of tab. Orders of up to four also have other servers' 404s, and may end with the incident's removal. That needs Python and libduktape, and is skipped without the library. No test uses a real browser.
