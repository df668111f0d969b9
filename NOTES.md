# Notes

## Open questions about the spec
1. **Should a service be named if others failed before it?** The rule only speaks of later failures, and "every service that meets this is named". So it is named, and so is the last service to fail, which has nothing to explain. That could send responders to a victim, so origins are listed earliest first, and each says how many failures came before it.
2. **May a path visit a service twice?** We say no. Otherwise laps of any cycle could explain almost any delay, with a failure that causes itself.
3. **What if the search can't finish?** Finding a path with a given delay is NP-hard, so on some graphs no program can name every origin in time. Such a candidate is listed as undecided, and the list says that it's incomplete. It's never named or ruled out on a guess.

## What must always hold
1. A service is named as an origin only if each later failure has a path from it, whose summed least and greatest delays enclose that failure's delay.
2. Every service that meets that rule is named, or else is openly listed as undecided.
3. No origin is said to explain a failure that came before its own.
4. Summed delays are exact whole milliseconds, and never overflow.
5. A report that was acknowledged isn't lost, and no other report can move a service's first anomaly later.
6. Nobody is given an origin list that's older than the data, and open pages hear of each change.
7. Only engineers change the call graph, and only agents with a live key report anomalies.
