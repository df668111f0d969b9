# Notes

## Open questions about the spec
None.

## What must always hold
1. A service is named as an origin only if each later failure that isn't set aside has a path from it that fits. A path fits if the delay lies from its summed least minus the tolerance to its summed greatest plus the tolerance, both included. That's the tolerance which the answer states. With none, and nothing set aside, this is just SPEC.md's rule.
2. Every service that meets that rule and isn't set aside is named, or else is openly listed as undecided. It's only undecided if its own search steps can't settle it, however hard the others are, and never if it qualifies whichever paths are taken. None is named or ruled out on a guess.
3. Any origin that a list names can be drilled into: its explanation agrees, and there's a path for each later failure.
4. No origin is said to explain a failure that came before its own, whatever the tolerance.
5. Summed delays are exact whole milliseconds, and never overflow.
6. A report that was acknowledged isn't lost, and a stored failure is left out only if a person set aside that very time, which the list then shows.
7. No report can move a service's first anomaly later. Only a merge can, when it replaces a report that's set aside with one that counts. It never drops one that counts for one at another time that was set aside.
8. A merge happens whole or not at all, even across a crash, and one that's refused changes nothing. It invents no evidence: each report that it leaves has the service, time and agent of a report that one of the two incidents had.
9. Once an agent has been told that there's no room for its report, nobody who asks afterwards is told that the incident's list is complete, or that of an incident which it's been merged into. So `reports_refused` is saved before the refusal is sent, and only such a refusal or a merge sets it. If it can't be saved, the agent gets that error in place of a full incident's 409. A 507 stays a 507, which is the one exception to this rule. Either becomes 404 if the incident has just been merged away or deleted.
10. Nobody is given an origin list that's older than the data was when they asked. Open pages hear of each change or say that they may be out of date, and never show a broken connection as a missing incident.
11. Only engineers change the call graph or merge incidents, and only agents with a live key report anomalies. Only people set a failure aside or change the tolerance of an incident that's already open.
12. A removed person can do nothing more with their session or password, and there's always at least one admin.
13. Agents alone can never stop a person who is logged in from opening an incident. If they fill the memory, logging in may get 503.

## Other rules
### Judging
- A server is for one organization. It has one call graph, and every incident is judged against the graph as it is now.
- A path may pass through any service, whether and whenever that one failed.
- A service is named even if others failed before it, and so is the last to fail, which has nothing to explain. Each candidate says how many failures came before it.
- Stored times alone decide which failures are earlier or later, whatever the tolerance. Services that fail in the same millisecond don't have to explain each other, and are listed by name.
- A list first tries one path to each service, which takes no steps, and searches for the failures that those miss. If a candidate's own steps don't settle it, as many again are split among its later failures, in case one rules it out. In an explanation, each later failure has steps of its own. An answer also has 50 million spare steps, and one search may add a 32nd of those that are left.
- An explanation or a path shows the first path that's found to fit without the tolerance, or else the first that fits with it. Each of those tries has its own steps, and where its search gives up, it falls back on the paths that a list would try, with as many steps again. So an explanation may settle what a list leaves undecided, and a list may rule out what an explanation leaves undecided.
- The bound that's given with `too_late` may be higher than the slowest path's delay, where the graph has cycles.

### Requests
- Names are compared exactly, so `DB` and `db` are two services.
- A batch of edges with a bad edge, a repeated one or one from a service to itself gets 400, and none of it is saved.
- An anomaly's time can be anywhere from 1970 to the end of 9999. It isn't compared with the server's clock.
- A write that would pass a quota gets 409. When the memory or the disk is full, most writes that add data get 507, but a person's new incident is saved from the store's small reserve while that lasts.
- A path from or to a failure that's set aside gets 409 `set_aside`, even if its other end has no report or the wrong time. Otherwise an end with no report gets 404, and ends that are out of order get 409 `not_later`.
- Setting a failure aside again keeps the first person's name.
- When a merge counts the failed services, one that's in both incidents counts once. Merging an unknown id into itself gets 404, and not 400.

### Pages
- Open pages don't hear of a request that changes nothing, such as setting a failure aside again, sending the tolerance that's stored, a second refused report, or a merge that brings neither a report nor `reports_refused`.
- The page of an explanation or a path says with status 200 if a failure is set aside or has no report, or if the path's ends are out of order. So an open one keeps following the incident, and shows the answer again once there is one.
- A missing incident's pages, and the replies to its forms, have status 404. They say that it may have been deleted or merged, and link to the list of incidents. An open page replaces its content and its form with that, and stops trying.
- The field for a new tolerance starts empty, and live updates leave it alone.
- An open page warns if its stream breaks, doesn't start within 10 seconds or is silent for 45, or if a reload fails, and keeps trying. A hidden tab stops listening, and catches up when it's shown.

### People
- An admin chooses a person's first password. To change a role or replace a forgotten password, remove the person and add them again.
- If two admins remove each other at the same moment, one succeeds, and the other gets 401.
- Removing a person ends their open event streams at once. A read that they had already begun is still answered.
