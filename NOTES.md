# Notes

## Open questions about the spec
1. **Should there be a quota on all reports together?** Within today's quotas, agents can store 9 million, which takes gigabytes. If that fills the memory, a person who is logged in can still open an incident. But reports get 507, lists may get 503, and with a memory limit of 64 MB so did logins. The ticket gives no such quota, so there's none, and an engineer has to revoke the key and delete its incidents.

## What must always hold
1. A service is named as an origin only if each later failure has a path from it, whose summed least and greatest delays enclose that failure's delay.
2. Every service that meets that rule is named, or else is openly listed as undecided. It's only undecided if its own search steps (below) can't settle it, however hard the others are, and never if it qualifies whichever paths are taken.
3. No origin is said to explain a failure that came before its own.
4. Summed delays are exact whole milliseconds, and never overflow.
5. A report that was acknowledged isn't lost, and no other report can move a service's first anomaly later.
6. Nobody is given an origin list that's older than the data was when they asked, and open pages hear of each change or say that they may be out of date.
7. Only engineers change the call graph, and only agents with a live key report anomalies.
8. A removed person can do nothing more with their session or password, and there's always at least one admin.
9. Once an agent has been told that an incident is full, nobody who asks afterwards is told that its list is complete.
10. Agents alone can never stop a person from opening an incident.

## Other rules
- A server is for one organization. It has one call graph, and every incident is judged against the graph as it is now.
- Only a service with an anomaly is a candidate. A path may pass through any service, whether and whenever that one failed.
- A service is named even if others failed before it, and so is the last to fail, which has nothing to explain. Origins are listed earliest first, and each says how many failures came before it.
- A path visits no service twice.
- A candidate that the search can't settle is listed as undecided, and the list says that it's incomplete. It's never named or ruled out on a guess.
- Both delay bounds are included. Services that fail in the same millisecond don't have to explain each other.
- A list first tries one path to each service, which takes no steps, and searches for the failures that those miss. A search's step is a look at one edge. In a list, each candidate has 50,000 steps of its own. If they don't settle it, as many again are split among its later failures, in case one rules it out. In an explanation, each later failure has 50,000. An answer also has 50 million spare steps, and one search may add a 32nd of those that are left. A list and an explanation each have their own budget, so one may settle what the other leaves undecided.
- An open page warns if its stream breaks, doesn't start within 10 seconds or is silent for 45, or if a reload fails, and keeps trying. A hidden tab stops listening, and catches up when it's shown.
- The bound that's given with `too_late` may be higher than the slowest path's delay, where the graph has cycles.
- Names are compared exactly, so `DB` and `db` are two services.
- There's one edge for each ordered pair of services. A batch with a bad edge, a repeated one or one from a service to itself gets 400, and none of it is saved.
- An anomaly's time can be anywhere from 1970 to the end of 9999. It isn't compared with the server's clock.
- A write that would pass a quota gets 409.
- Only a report of a new service to a full incident sets `reports_refused`. The mark is saved before the 409 is sent, and if it can't be, the agent gets that error instead. Open pages hear of the first refusal, and not of later ones. An incident that was stored before there were marks starts without one.
- When the memory or the disk is full, most writes that add data get 507. But a person's new incident and a full incident's mark are saved from the store's small reserve, while that lasts.
- An agent's key works until it's revoked, even if its maker has been removed, so that agents don't fall silent. Revoking it keeps its reports.
- An admin chooses a person's first password. To change a role or replace a forgotten password, remove the person and add them again.
- If two admins remove each other at the same moment, one succeeds, and the other gets 401.
- Removing a person ends their open event streams at once. A read that they had already begun is still answered.
