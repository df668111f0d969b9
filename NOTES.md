# Notes

## Open questions about the spec
None.

## What must always hold
1. A service is named as an origin only if each later failure that isn't set aside has a path from it that fits. A path fits if the delay lies from its summed least minus the tolerance to its summed greatest plus the tolerance. That's the tolerance which the answer states.
2. Every service that meets that rule and isn't set aside is named, or else is openly listed as undecided. It's only undecided if its own search steps (below) can't settle it, however hard the others are, and never if it qualifies whichever paths are taken.
3. No origin is said to explain a failure that came before its own, whatever the tolerance.
4. Summed delays are exact whole milliseconds, and never overflow.
5. A report that was acknowledged isn't lost, and no other report can move a service's first anomaly later. Only a merge can, when it replaces a report that's set aside with one that counts.
6. Nobody is given an origin list that's older than the data was when they asked, and open pages hear of each change or say that they may be out of date.
7. Only engineers change the call graph or merge incidents, and only agents with a live key report anomalies.
8. A removed person can do nothing more with their session or password, and there's always at least one admin.
9. Once an agent has been told that an incident is full, nobody who asks afterwards is told that its list is complete, or that of an incident which it's been merged into. The same goes for a report that gets 507, unless even the mark can't be saved.
10. Agents alone can never stop a person who is logged in from opening an incident. If they fill the memory, logging in may get 503.
11. A stored failure is left out only if a person set aside that very time, and the list then shows it.
12. With no tolerance and nothing set aside, a verdict is just what SPEC.md's rule gives.
13. Only people set a failure aside or change the tolerance of an incident that's already open.
14. A merge happens whole or not at all, even across a crash. One that's refused changes nothing.
15. A merge invents no evidence: each report that it leaves has the service, time and agent of a report that one of the two incidents had.
16. Any origin that a list names can be drilled into: its explanation agrees, and there's a path for each later failure.
17. A merge never drops a report that counts for one at another time that was set aside.
18. A broken connection is never shown as a missing incident.

## Other rules
- A server is for one organization. It has one call graph, and every incident is judged against the graph as it is now.
- Only a service with an anomaly that isn't set aside is a candidate. A path may pass through any service, whether and whenever that one failed.
- A service is named even if others failed before it, and so is the last to fail, which has nothing to explain. Origins are listed earliest first, and each says how many failures came before it.
- A path visits no service twice.
- A candidate that the search can't settle is listed as undecided, and the list says that it's incomplete. It's never named or ruled out on a guess.
- Both delay bounds are included. Services that fail in the same millisecond don't have to explain each other.
- The tolerance applies once to a path, and not to each edge. Stored times alone decide which failures are earlier or later, and sums, bounds and delays are shown unadjusted.
- The path that's shown is the first that's found to fit without the tolerance, or else the first that fits with it. So a failure that would be `explained` with no tolerance is never said to fit only by one.
- Setting a failure aside again, or sending the tolerance that's already stored, changes nothing, and open pages don't hear of it. `by` stays the first person's name.
- A path from or to a failure that's set aside gets 409 `set_aside`, even if its other end has no report or the wrong time.
- The page of an explanation or a path says with status 200 if a failure is set aside or has no report, or if the path's ends are out of order. So an open one keeps following the incident, and shows the answer again once there is one.
- A missing incident's pages, and the replies to its forms, have status 404. They say that it may have been deleted or merged, and link to the list of incidents. An open page replaces its content and its form with that, and stops trying.
- The field for a new tolerance starts empty, and live updates leave it alone.
- A list first tries one path to each service, which takes no steps, and searches for the failures that those miss. A search's step is a look at one edge. In a list, each candidate has 50,000 steps of its own. If they don't settle it, as many again are split among its later failures, in case one rules it out. In an explanation, each later failure has 50,000. An answer also has 50 million spare steps, and one search may add a 32nd of those that are left. Where a search gives up, an explanation or a path falls back on the paths that a list would try, with as many steps again. With a tolerance, it does all that without one first, which has steps of its own. Each answer has its own budget, so an explanation may settle what a list leaves undecided, and a list may rule out what an explanation leaves undecided.
- An open page warns if its stream breaks, doesn't start within 10 seconds or is silent for 45, or if a reload fails, and keeps trying. A hidden tab stops listening, and catches up when it's shown.
- The bound that's given with `too_late` may be higher than the slowest path's delay, where the graph has cycles.
- Names are compared exactly, so `DB` and `db` are two services.
- There's one edge for each ordered pair of services. A batch with a bad edge, a repeated one or one from a service to itself gets 400, and none of it is saved.
- An anomaly's time can be anywhere from 1970 to the end of 9999. It isn't compared with the server's clock.
- A write that would pass a quota gets 409.
- There's no quota on all reports together, so agents can fill the memory. README.md says how to recover.
- Only a report that gets 507, or one of a new service to a full incident, sets `reports_refused`, and a merge passes the duplicate's mark to the kept incident. The mark is saved before the refusal is sent. If it can't be, the agent gets that error in place of a 409, but a 507 stays a 507. Either becomes 404 if the incident has just been merged away or deleted. Open pages hear of the first refusal, and not of later ones. An incident that was stored before there were marks starts without one.
- A merge that would leave more than 1,000 failed services gets 409, and marks neither incident. A service that's in both counts once, and those that are set aside count too.
- A merge that brings the kept incident no report and no mark leaves it as it was, and its open pages don't hear of it.
- Merging an unknown id into itself gets 404, and not 400.
- When the memory or the disk is full, most writes that add data get 507. But a person's new incident and the mark of a refused report are saved from the store's small reserve, while that lasts.
- An agent's key works until it's revoked, even if its maker has been removed, so that agents don't fall silent. Revoking it keeps its reports.
- An admin chooses a person's first password. To change a role or replace a forgotten password, remove the person and add them again.
- If two admins remove each other at the same moment, one succeeds, and the other gets 401.
- Removing a person ends their open event streams at once. A read that they had already begun is still answered.
