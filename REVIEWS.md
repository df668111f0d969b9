# Reviews

## 2027-01-07, of commit 9cf36f0
**One bug found.** This review looked where the one below didn't. T is 1800000000000.

### Bug: a named origin's explanation says "undecided", though a direct edge fits
**Input.** Take twelve services, `api`, `web` and `m0` to `m9`, with an edge each way between every two. Add `db` to `api` and `db` to `web`. All 134 edges are 0 to 60,000 ms. Report `db` at T and `api` at T+100, and nothing else. Then ask for `/incidents/:id/explanation?service=db` and `/incidents/:id/path?from=db&to=api`.

**The right answer** is `standing` `origin`, with `api` `explained` and a path to show. The edge from `db` to `api` fits, and so does every other path. NOTES.md's rule 2 says that a service is never undecided "if it qualifies whichever paths are taken", and SPEC.md has responders "drill into why each candidate qualifies". NOTES.md does let a list settle what an explanation doesn't, but rule 2 makes no exception for that.

**What it did.** The list names `db` and is complete. But the explanation has `standing` and `outcome` `undecided`, and the path is `undecided` and empty. So a responder who clicks on the top origin reads "db is undecided" and "There were too many paths to search", and has no way to see why it was named. An hour's tolerance doesn't help. With `least_ms` 1 on each edge, all three answers are right.

It doesn't take a dense graph. With the same delays, it happened on an 8 by 8 grid with edges both ways, and on a random graph of 1,000 services and 5,916 edges.

### For the owner to decide
The worst is first.

1. **Edges whose least delay is 0 leave ordinary lists incomplete, and can leave the true origin unnamed.** That's the natural value for "at once, or unknown". In the bug's graph, change `db` to `api` to 0 to 50 ms. `db` still qualifies, by the two edges through `web`, but it's undecided and only `api` is named. In 40 simulated outages, on graphs of 500 services and about 1,900 edges with cycles, every list was incomplete. They had 46 undecided services on average, and once the true origin was among them. With `least_ms` 1 in place of 0, and the same outages, nothing was undecided. The lists do say that they're incomplete, as NOTES.md allows. Is that enough, when so small a change settles them all?
2. **Many large lists at once can mostly time out.** With 50,000 edges and 1,000 failures, one list took 21 s on four cores. When 24 such incidents were asked for together, 20 got 504 after two minutes. One changed edge makes every open page ask again. Logins, reports and a small incident's list stayed quick. Should large lists take turns?
3. **An open path or explanation can be left on old content.** If an earlier report puts the path's ends in the other order, or the candidate's report is deleted, the page's address answers 409 or 404 in JSON. By src/live.js, an open page then keeps what it had under "Trying again…". Should it say what happened, as it does for a failure that's set aside?
4. **At 10,000 keys, making a key drops a revoked one from `GET /agents`.** Its reports still carry its id, but its label and creator can't be looked up.

### What else was tried, and held
All of it was on the built server. There was no browser, so src/live.js was again only read.

- Upgrading data from the first version (8689aac) after a kill, with its sessions and keys. Going back to that version is refused, and so is a second server on the same data. A linked data folder works.
- A limit on file size, standing in for a full disk. Reports got 507, a person could still open an incident, and a restart had just the acknowledged reports.
- 800 open streams through seven kinds of write, then a logout, a new password and SIGTERM. Twelve callers each reported and read at once 300 times, and none got a stale answer.
- Explanations on five graphs of 48,000 to 50,000 edges with 200-byte names, which took up to 13 s, and 200 explanations or paths at once.
- Odd JSON numbers and encodings, odd tolerances in the form, a repeated idempotency key, paging through 1,500 incidents, the quota on keys, and README.md's first example.

## 2027-01-07, of commit 4914ad6
**No bug found.**

### What was tried
All of it was on the built server. There was no browser, so src/live.js was only read.

- 22,000 random edits, including 1,460 merges and some kills, against a separate model that lists every path. Every list matched, and so did a sample of explanations and paths.
- 60 simulated outages on graphs of 30 to 2,000 services, with and without cycles. The true origin was always named, and nothing was undecided.
- 29 odd names, such as NUL, line breaks, `+`, `%`, markup and 200 bytes, through each link and button of an incident's pages. Also the first and last times, bad cursors and bad ids.
- A stranger, an agent and a responder on 17 routes, a form from another site, a repeated merge, and recovering from a stolen admin account.
- Reports racing with merges, with a kill in half of 40 rounds. No acknowledged report was lost. Streams followed a merge, and a shared search survived its first caller leaving or being removed.
- Each quota but the keys', 18 awkward graphs of 34,000 to 50,000 edges, and full memory.
- A damaged data file. One that's empty or has a changed byte is refused. One that's cut short opens without its last changes, and the store logs that.

### For the owner to decide
These are known gaps, or what a ticket asked for, but each could hurt a user. The worst is first. T is 1800000000000, and cases 2 and 3 have `db` to `api` and `api` to `web`, each of 100 to 200 ms.

1. **With the memory full, a list can lack the true origin and say that it's complete.** With `STET_MEMORY=64M` and an edge from `db` to `web` of 10 to 20 ms, `web` was reported at T+15. One key then filled the memory with 500,000 reports to other incidents, and `db` at T got 507. The list named only `web`, with `may_be_first` and `is_complete` true, and still did after a restart. Logging in got 503 too (but not at 128M), so rule 10 in NOTES.md holds only for someone who is already logged in. Should a list warn of this, as it does when its incident is full?
2. **A merge can drop the real origin's report for one that was set aside.** A had `db` at T-60000, set aside as a false alarm. B had `db` at T, `api` at T+150 and `web` at T+300, and named `db`. After merging B into A, `db` at T is gone for good, and `api` is the origin that failed first. The list does show the old alarm as set aside. Should a report that counts win over one that's set aside?
3. **A removed engineer's key can still spoil an incident.** It reported `db` at 0, which replaced the true time, T. The true origin was then ruled out as `too_late`. Revoking the key wouldn't bring T back: the report has to be deleted and sent again. Should removing someone suspend their keys?
4. **An agent can't tell where its incident went.** After a merge, its report gets the same 404 as for a deleted incident, and `GET /incidents` doesn't say which was kept. With two outages open, it has to guess. The duplicate's page gets a bare 404 too, so by src/live.js an open one would keep its old list under "Trying again…" for good. Should the 404 name the kept incident?
5. **A small graph can leave a service undecided.** Take a 6 by 6 grid, with edges both ways of 100 to 200 ms, where opposite corners fail 7,000 ms apart. The first is undecided. On a contrived graph of 3,000 edges and 500 failures, so were 247 services that qualify. The lists do say that they're incomplete. Is that enough, given SPEC.md's "Every service that meets this is named"?
6. **A new list can take longer than README.md's 1 to 15 seconds.** With 1,000 failures and nearly 50,000 edges, a random graph with 200-byte names took 22 s, and long chains with forks took 21 to 43 s. None failed, but the route is allowed only 60 s of CPU time.
