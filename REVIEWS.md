# Reviews

## 2027-01-07, of commit 4914ad6
**No bug found.**

### What was tried
All of it was on the built server. There was no browser, so src/live.js was only read.

- 22,000 random edits, including 1,460 merges and some kills, against a separate model that lists every path. Every list matched, and so did a sample of explanations and paths.
- 60 simulated outages on graphs of 30 to 2,000 services, with and without cycles. The true origin was always named, and nothing was undecided.
- 29 odd names, such as NUL, line breaks, `+`, `%`, markup and 200 bytes, through each link and button of an incident's pages. Also the first and last times, bad cursors and bad ids.
- A stranger, an agent and a responder on 17 routes, a form from another site, a repeated merge, and recovering from a stolen admin account.
- Reports racing with merges, with a kill in half of 40 rounds. No acknowledged report was lost. Streams followed a merge, and a shared search survived its first caller leaving or being removed.
- Each quota but the keys', 18 awkward graphs of 34,000 to 50,000 edges, and full memory.
- A damaged data file. One that's empty or has a changed byte is refused. One that's cut short opens without its last changes, and the store logs that.

### For the owner to decide
These are known gaps, or what a ticket asked for, but each could hurt a user. The worst is first. T is 1800000000000, and cases 2 and 3 have `db` to `api` and `api` to `web`, each of 100 to 200 ms.

1. **With the memory full, a list can lack the true origin and say that it's complete.** With `STET_MEMORY=64M` and an edge from `db` to `web` of 10 to 20 ms, `web` was reported at T+15. One key then filled the memory with 500,000 reports to other incidents, and `db` at T got 507. The list named only `web`, with `may_be_first` and `is_complete` true, and still did after a restart. Logging in got 503 too (but not at 128M), so rule 10 in NOTES.md holds only for someone who is already logged in. Should a list warn of this, as it does when its incident is full?
2. **A merge can drop the real origin's report for one that was set aside.** A had `db` at T-60000, set aside as a false alarm. B had `db` at T, `api` at T+150 and `web` at T+300, and named `db`. After merging B into A, `db` at T is gone for good, and `api` is the origin that failed first. The list does show the old alarm as set aside. Should a report that counts win over one that's set aside?
3. **A removed engineer's key can still spoil an incident.** It reported `db` at 0, which replaced the true time, T. The true origin was then ruled out as `too_late`. Revoking the key wouldn't bring T back: the report has to be deleted and sent again. Should removing someone suspend their keys?
4. **An agent can't tell where its incident went.** After a merge, its report gets the same 404 as for a deleted incident, and `GET /incidents` doesn't say which was kept. With two outages open, it has to guess. The duplicate's page gets a bare 404 too, so by src/live.js an open one would keep its old list under "Trying again…" for good. Should the 404 name the kept incident?
5. **A small graph can leave a service undecided.** Take a 6 by 6 grid, with edges both ways of 100 to 200 ms, where opposite corners fail 7,000 ms apart. The first is undecided. On a contrived graph of 3,000 edges and 500 failures, so were 247 services that qualify. The lists do say that they're incomplete. Is that enough, given SPEC.md's "Every service that meets this is named"?
6. **A new list can take longer than README.md's 1 to 15 seconds.** With 1,000 failures and nearly 50,000 edges, a random graph with 200-byte names took 22 s, and long chains with forks took 21 to 43 s. None failed, but the route is allowed only 60 s of CPU time.
