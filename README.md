# Failure Origin Finder

During an outage, responders need to know which service failed first and caused the rest. This HTTP service names the services where the outage may have begun.

Engineers keep a call graph, in which each edge has the least and greatest time that a failure takes to spread along it. Monitoring agents report when each service first misbehaved. A failed service is a possible origin if every later failure can be reached from it along a path whose summed delays allow for that failure's time. Responders watch the list of origins on a page that updates itself, and can see why each service is named or ruled out. Real evidence is noisy, so they can also give an incident a tolerance, and set unrelated failures aside.

NOTES.md has the exact rules.

## Running it
Build the server and start it:

    stet build
    ADMIN_NAME=root ADMIN_PASSWORD='a long password' tmp/main

It listens on http://127.0.0.1:8080 and keeps its data in data/, unless you set `HOST`, `PORT` or `DATA`. The admin is created on the first start. In another shell, log in, add an edge, make a key for an agent and open an incident. Then report two failures, and ask where they began:

    api() { route=$1; shift; curl -s -b /tmp/cookies -c /tmp/cookies "127.0.0.1:8080$route" "$@"; }
    field() { sed "s/.*\"$1\":\"\([^\"]*\)\".*/\1/"; }

    api /login --json '{"name": "root", "password": "a long password"}'
    api /edges --json '{"edges": [{"from": "db", "to": "web", "least_ms": 10, "greatest_ms": 20}]}'
    key=$(api /agents --json '{"label": "probe"}' | field key)
    id=$(api /incidents --json '{"title": "Checkout is down"}' | field id)

    report() { curl -s "127.0.0.1:8080/incidents/$1/anomalies" -H "Authorization: Bearer $key" --json "$2"; }
    report $id '{"service": "db", "at_ms": 1800000000000}'
    report $id '{"service": "web", "at_ms": 1800000000015}'

    api /incidents/$id/origins
    api "/incidents/$id/explanation?service=db"

The list names `db`, since `web` failed 15 ms after it and the edge allows 10 to 20. It also names `web`, which has no later failure to explain, but only `db` has `may_be_first` true. To watch the incident, open http://127.0.0.1:8080 in a browser and log in.

## During an outage
### Choosing a tolerance
With a tolerance, a path also fits a delay that lies up to that far outside its summed delays. It counts once for the whole path. Set it to **the most by which the difference between two reported times can be wrong:**

- Clocks that are each up to 100 ms off, either way, need 200 ms.
- An agent that looks once a second reports a failure up to a second late, which needs 1,000 ms.
- Add those up, so both together need 1,200 ms.

Too little can rule out the true origin, and too much names services that only fit by chance. A wider tolerance never rules out a service that qualified, so if nothing plausible is named, widen it in steps. A candidate's explanation shows how far each delay missed. Noise can also make a victim seem to fail before its cause, so look at every origin that `may_be_first`, which the page puts in its top group.

### Setting a failure aside
A tolerance doesn't help with an unrelated alarm that no path leads to. Set it aside from the incident's page, which lists it with your name and can bring it back. It's then not a candidate, needn't be explained and doesn't count as earlier or later, though paths may still pass through its service. It's still stored, and counts toward the incident's 1,000. Reports with the same or a later time leave it aside. An earlier time brings it back, and so does deleting the report and sending it again.

Everyone shares an incident's tolerance and what's set aside, and each of its pages says when there's either.

### Merging two incidents
If two incidents are one outage, each list judges only its own half. An engineer can move the duplicate's reports into the one to keep, which removes the duplicate and can't be undone. This goes on from the example above:

    duplicate=$(api /incidents --json '{"title": "Checkout is slow"}' | field id)
    report $duplicate '{"service": "web", "at_ms": 1800000000012}'
    api /incidents/$id/merge --json "{\"from\": \"$duplicate\"}"
    api /incidents/$id/anomalies

- A moved report keeps its time and its agent, even if that key has been revoked. Where both have a service, the earlier time wins, and on a tie the kept incident's report stays.
- But if the two times differ and just one of the reports is set aside, the other wins, even if it's later.
- A report that moves in isn't set aside, even if it was in the duplicate. One that stays is as it was.
- The kept incident keeps its id, title, opening time and tolerance, and its open pages follow the merge. If either incident had turned a report away, the kept one says so.
- If together they have over 1,000 failed services, the merge gets 409 and changes nothing. Remove the reports that you don't need, and try again.

The duplicate is then just like a deleted incident, and its open pages say that it's gone. **An agent that gets 404 for a report should list the incidents, with `GET /incidents`, and report to the one that was kept.**

### When a report is turned away
An incident that has 1,000 failed services answers 409 to a report of another, and a server whose memory or disk is full answers 507. Neither report is stored. From then on the incident's list has `reports_refused` true, and its pages warn that the true origin may be among the failures that were turned away. That stays even if room is made, since nobody can know that everything was sent again.

**If even `reports_refused` can't be saved,** because the store's small reserve is used up or the disk takes no writes at all, the agent still gets 507, and the list may say that it's complete.

## Looking after the server
### When someone is removed
The keys that they made keep working, and they may have kept a copy. So replace each live key that has `creator_removed` true in `GET /agents`: make a new one, give it to the agent, and revoke the old one.

### If an admin's account is stolen
Another admin can remove it, which ends its sessions and its password at once. If the thief has removed the others, restart with an `ADMIN_NAME` that nobody has ever had, and a new `ADMIN_PASSWORD`. Log in as that admin, and remove the stolen account and anyone whom it added. The thief can remove you too until then, so do it while they can't reach the server. Then replace their keys, as above. A restart never brings back an admin who was removed.

### If reports fill the memory
There's no quota on all reports together, and within the other quotas agents can store millions. Once they fill the memory, a person who is already logged in can still open an incident. But reports and setting a failure aside get 507, and lists, logins, merges and even deletions may get 503.

1. Restart the server with more memory, as in `STET_MEMORY=8G`. Without that setting it may already use all that the machine or container has, so give that more, or move data/ to a larger one.
2. As an engineer, revoke the key that's sending too much, or it will fill the memory again. `GET /incidents/:id/anomalies` has the key behind each report, and `DELETE /agents/:id` revokes it.
3. Delete the incidents that you don't need, with `DELETE /incidents/:id`. Revoking a key or setting a failure aside frees nothing.
4. Restart with the usual limit, and have agents send again what got 507. Those reports weren't stored.

## Routes
**An edge points the way that a failure spreads,** which is usually from the service that's called to its caller. Times are Unix milliseconds.

People send the cookie from `/login`, and agents send their key as a bearer token. Engineers can do all that responders can, and admins all that engineers can.

| Route | Who | What it does |
|-|-|-|
| `POST /login`, `/logout`, `/password` | People | Logging in takes `name` and `password`. Changing a password takes `password` and `new_password` |
| `GET`, `POST /people`, `DELETE /people/:id` | Admins | A new person has a `name`, a `password` and a `role`: `responder`, `engineer` or `admin`. An admin can remove anyone else, even the admin from the settings, and gets 403 for themselves |
| `GET`, `POST /agents`, `DELETE /agents/:id` | Engineers | Lists, makes and revokes keys. A new one takes a `label`, and your `password` if you logged in over ten minutes ago. It's shown once. Revoking a key keeps its reports. Each listed key has its `creator`'s id, and `creator_removed` |
| `GET /edges?cursor=&limit=` | Responders | A page of edges. Its `next` is the following page's cursor |
| `POST /edges`, `DELETE /edges?from=&to=` | Engineers | Adds or replaces up to 5,000 `edges` in a body of up to 4 MiB, or removes one. There's one edge for each ordered pair of services |
| `GET /incidents?cursor=`, `POST /incidents` | Responders, agents | Lists incidents, newest first, or opens one with a `title` and, if you like, a `tolerance_ms` (default 0) |
| `POST /incidents/:id/tolerance` | Responders | Changes its `tolerance_ms`, a whole number from 0 to 3,600,000 |
| `DELETE /incidents/:id` | Engineers | Removes it and its anomalies |
| `POST /incidents/:id/merge` | Engineers | Moves in the reports of the duplicate whose id is `from`, removes that, and answers 204. It's 404 if either doesn't exist, 400 if `from` is missing or is the incident itself, and 409 if the reports wouldn't fit |
| `POST /incidents/:id/anomalies` | Agents | Reports a `service` and its `at_ms`. The earliest report is kept and returned |
| `GET /incidents/:id/anomalies` | Responders | Each first anomaly, and the id of the key that reported it |
| `DELETE /incidents/:id/anomalies?service=` | Engineers | Removes a wrong report |
| `POST /incidents/:id/set_aside` | Responders | Sets aside the failure with this `service` and `at_ms`. It's 404 if there's no report, and 409 if the stored time differs |
| `DELETE /incidents/:id/set_aside?service=` | Responders | Brings it back. It's 404 if it isn't set aside |
| `GET /incidents/:id/origins` | Responders | The failed services, as `origins`, `ruled_out`, `undecided` and `set_aside`, with `reports_refused`. The list `is_complete` if that's false and nothing is undecided. A candidate `may_be_first` unless a failure came more than the tolerance before it. One that's set aside has the name of the person that it was set aside `by` |
| `GET /incidents/:id/explanation?service=` | Responders | Each later failure's `outcome` for that candidate: `explained`, `no_path`, `too_soon`, `too_late`, `no_path_fits` or `undecided` |
| `GET /incidents/:id/path?from=&to=` | Responders | The edges of the path that explains one failure |
| `GET /incidents/:id/events` | Responders | A server-sent `changed` event at once, and whenever the incident's anomalies, its tolerance, what's set aside, its `reports_refused` or the graph change |
| `GET /healthz` | Anyone | Answers 200 while the server is up, and needs no login |

Each list, explanation and path has the `tolerance_ms` that it was judged with. Its sums, bounds and delays aren't adjusted by that. The explanation of a failure that's set aside, or a path from or to it, gets 409 with the error `set_aside`.

## Limits
- The quotas are 50,000 edges, 1,000 failed services in an incident, 10,000 incidents and 10,000 keys. A service's name has up to 200 bytes, a title has up to 200 characters, and an edge's delay is up to 30 days.
- The last 1,000 places for incidents are kept for people. Once 9,000 are stored, whoever opened them, an agent that opens one gets 409. It can still list them, and report to any.
- At 10,000 keys, a new key drops a revoked one from the list. That key's reports still have its id, but its label and creator can't be looked up.
- With 2,000 edges and 100 failures, a new list usually takes under 50 ms. At the quotas it has taken from 1 to 43 seconds, depending on the graph, and a repeat takes a few milliseconds. If the data changed while a list was being worked out, a request waits for that one and then the next, however many others are waiting.
- A request may use 60 seconds of CPU time, and two minutes in all. So if many of the largest lists are asked for at once, some or most may get 504.
- A service is left undecided if it has too many paths to search, and the list then says that it's incomplete. That can happen even on a small graph with many cycles. Graphs that mix tiny least delays with narrow bounds often leave a service undecided.
- On a graph that's hard to search, an explanation and a path may show different paths for one failure. Both are true.

## How it's checked
`stet prove --thorough` checks the proofs, and `stet test --thorough --scripts` runs the tests. What's proved holds for every input, and what's only tested has held for the inputs that were tried.

The proofs cover how stored data may change, and how it becomes a JSON answer. **They stop short of both ends.** It's only tested that each route makes the change that was asked for, that a request gets an answer in time and not an error, and that the pages show it rightly and stay up to date. The proofs also assume that the store does what its authors say, that the cache only returns what was kept under the same key, and that a removed incident's id is never used again.

Below, a *failure* is a stored report that isn't set aside. A *path* follows the graph's edges, and visits no service twice. It *fits* a failure if the delay lies between its summed least and greatest delays, give or take the tolerance that the answer states. A failed service *qualifies* if each later failure has a path from it that fits. A search's *step* is one look at an edge.

### The list names the right services
This is proved:
- Each failed service is named as an origin, ruled out or undecided. One that's named qualifies, and one that's ruled out doesn't. With no tolerance, that's the rule in SPEC.md.
- A service `may_be_first` just when no failure came more than the tolerance before it.
- The reports that are set aside are all in `set_aside`, with their stored times and names. Nothing else is.
- A service that qualifies still does with a wider tolerance, or with other failures set aside.
- Sums of delays are exact in every answer, and never overflow. They're below 2^53, so JavaScript reads them exactly too.

These proofs, and those of explanations and paths, rest on checks that run on every call. The server checks each path that it finds or shows, and the results that it takes from the graph library. If one were wrong in a way that could make an answer false, the request would fail with 500.

It's only tested that those checks always pass, and that lists are earliest first. Tests compare verdicts with a model that lists every path, on graphs of up to 40 services with delays of up to 30 days, with and without a tolerance. Others try tangles of 150 services, with clocks that are off too, and test/largest.stet runs the largest graph through the built server.

### The list says when it may be missing an origin
This is proved:
- A list `is_complete` just when nothing is undecided and its incident doesn't have `reports_refused`. Once an incident has `reports_refused`, it keeps it.
- A service is always named if paths lead from it to each later failure, and they all fit. So where there's at most one path between any two services, each that qualifies is named.
- A service is undecided only if trying every path to its later failures could take over 50,000 steps, however hard the other services are. This is a weak promise, since a few dozen services with several paths between them can already take that many. It's still ruled out if a failure that it doesn't explain can be searched in full with an equal share of those steps.

This is only tested:
- A report to a full incident sets `reports_refused` before the agent is told, through races, crashes and disk faults, and a bad request doesn't set it. test/refused_report.stet tries the same for a 507, on the built server with its memory full. So a complete list doesn't prove that every report was stored.
- Services that could take over 50,000 steps are mostly settled anyway. Outages on graphs of 500 services are settled as often with least delays of 0 as with 1 ms.

### The reasons are true
This is proved:
- An explanation has each later failure, with its true delay. Its `standing` is `ruled_out` if any is shown to have no path that fits, or else `undecided` if any is undecided, or else `origin`.
- Each `outcome` is true, and so is the reason that a list gives for ruling a service out:
  - `explained` means that a path fits, and has the sums that are shown.
  - `no_path` means that no path leads there.
  - `too_soon` and `too_late` mean that no path is quicker, or slower, than the bound that's shown, and that the delay misses it by more than the tolerance.
  - `no_path_fits` means that paths may lead there, but none fits.
  - `undecided` means that trying every path to this one failure could take over 50,000 steps. It's never given if paths lead there and they all fit.
- A path that's shown leads from the origin to the failure, has the sums that are shown, and fits. No path fits a failure that came before the origin's, whatever the tolerance.
- If any path fits a failure without the tolerance, the one that's shown does too, unless trying every path to that failure could take over 50,000 steps.

This is only tested:
- An origin that a list names has an explanation that agrees, and a path for each later failure. The tests draw graphs at random and allow very few steps, so that many searches give up.
- A failure that's `explained` with no tolerance is shown to fit without one, however hard it is to search for.
- A `too_soon` bound is exactly the quickest path's, and the reason is `no_path` whenever there's none.

### Answers and pages are up to date
This is proved of lists, explanations and paths:
- An answer uses the whole graph and the incident's reports and tolerance, as they all stood at one moment.
- Even from the cache, an answer is never older than the data was when its request began.

This is only tested:
- The server's replies follow a plain model through edits and crashes, and an incident's stream has an event for each change.
- Requests that wait at the same time share the work, even while reports arrive.
- The pages have the right words and forms, and put the origins that may be first in their top group. They say when there's a tolerance, when something is set aside and when a path fits only by the tolerance. They also say if their incident or their report is gone, or a path's ends are out of order.
- The script in src/live.js keeps an open page up to date or warns that it may not be, and leaves a half-typed tolerance alone. test/live.py runs it on a fake page, through every order of up to five changes, replies, failures, silences, waits and switches of tab. Orders of up to four also have other servers' 404s, and may end with the incident's removal. That needs Python and libduktape, and is skipped without the library. No test uses a real browser.

### Reports aren't lost
This is proved:
- Saving a report keeps the earlier of its time and the stored one. A stored time never moves later, unless its report is deleted and sent again, or it's set aside and a merge replaces it with one that isn't.
- A failure is set aside only if the time that's given is the stored one. A report that's new or has a new time never starts out set aside.
- A merge leaves each service of either incident with its earlier report, or on a tie the kept incident's. If the times differ and just one report is set aside, it leaves the other, so a failure never gives way to a report at another time that was set aside. It invents no service, time or agent. A report that moves in isn't set aside, and one that stays is unchanged.
- The kept incident keeps its title, opening time and tolerance, and has `reports_refused` just if either did. The duplicate and its reports are gone, and no other incident changes. A merge that's refused changes nothing.

This is only tested:
- Reports, tolerances and what's set aside all survive races, crashes and disk faults. The routes that change a tolerance or set a failure aside give the right statuses, and `by` has the right name.
- A merge is whole or absent after crashes and disk faults, and loses nothing when it races with a report or another merge. Two incidents are refused only if they'd pass 1,000 failed services. An agent whose report is turned away just as its incident is merged gets 404, and isn't told that it's full. test/largest_merge.stet merges full incidents through the built server.

### Only the right callers change things
None of this is proved. These rules are checked on every change, and one that breaks them saves nothing:
- Only engineers change the graph, remove data or merge.
- Agents report only under their own keys. A person adds a report only by moving it from an incident that the same change removes.
- Only people change a tolerance, set a failure aside, or bring one back without an earlier time.
- No agent takes one of the last 1,000 places for incidents, and edges, anomalies and incidents stay within their quotas.

This is only tested:
- Each route refuses the roles that may not use it. A revoked key stops working, and `creator_removed` is right.
- A removed person is shut out, and an admin is left even if several remove each other at once.
- A person can open incidents after an agent has filled the memory with reports, and the steps under "If reports fill the memory" recover from that. test/full_memory.stet tries both on the built server.
