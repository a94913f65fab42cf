# Reviews

## 2027-01-07, at 111a3f0
Everything here was seen on the built program.

### Bugs
**1. After a restart in the same memory, workers can't carry on, although the broker wasn't full before it.**
- Input: run with `STET_MEMORY=1500M` and `--data`. Send `start own` and `report own 1 3`, and then `start N` and `report N 1 1` for 1,650,000 values of N. `start extra`, `take own` and `watch own 0 1` all still get `ok`. Send SIGTERM, start again with the same settings, and send `take own` and `watch own 0 1`.
- Right answer: `ok` to both. The jobs and the memory are the same, and "Carrying on" in README.md says that a worker takes its task again and a watcher watches again. Even a full broker is meant to let work finish (NOTES.md).
- What it did: `error full` to both, and to `start`. It was the same 20 s later, and after a second restart. With 1,600,000 jobs, `watch` and `start` were refused, and with 1,500,000 nothing was. `take` was also refused after restarting a broker that had just filled 2G with 1,316,500 failed jobs (names of 64 bytes, reasons of 256).

**2. A crash can lose a report that was answered and announced more than a second earlier.**
- Input: with `--data`, a lead splits job `j` into 99 parts of 1,000 tasks. 1,000 watchers each send `watch LEAF 0 1` for 50 leaves picked at random. Another worker sends `start o`, and a second later `report o 1 2`. It reads the `ok`, and a watcher of `o` reads 50.00%. The lead disconnects at once. Send SIGKILL 2 s later, start again, and send `watch o 0 1`.
- Right answer: `task o lost 50.00% failed=0 lost=0`. README.md says that such a report is safe within a second unless syncs are slow, and they weren't.
- What it did: `task o lost 0.00% failed=0 lost=0`. So did 300 watchers with 256 watches each, in two runs of two. The report was kept with 2,000 watchers of 10 leaves each.

### For the owner to decide
These are slow cases, and gaps that README.md or NOTES.md already names.
- **Many workers leaving one large job at once hold up every client.** Each was running one of 99,000 tasks, spread over all 99 parts. A client of another job waited 2 s for a reply when 2,000 left, 11 s for 5,000 and 39 s for 9,900. Every loss was announced.
- **Many partly done tasks make their job slow.** Taking, partly reporting and failing 99,000 tasks with unrelated weights and totals took about 3 minutes with 9 digits, and 6 with 15. By the end it got through 150 to 350 tasks a second. README.md gives only the time to restart such a job.
- **One stalled watcher can delay everyone's news of a loss.** With a watcher near its limit that also watched a worker's 20 jobs of 30,000 tasks, another watcher heard of the last job's loss after 21 s.
- **A worker's timeout can be late.** With `--worker-timeout 2s`, one that hung with updates waiting was lost after 4 s. One that sent a space every 0.3 s, and never a whole line, still held its task after 12 s, though README.md asks for a line.
- **A script that closes without reading can lose its finish.** One that sent 1,000 reports ended as `done`, but one that sent 300,000 ended as `lost` at 48%.
- **A log that's cut short after a crash undoes what clients were told.** The broker started, with a message on standard error, and a skipped job came back as `lost` or not at all. After a clean stop, every such cut was refused.
- **A full broker drops a failure's reason,** so a later skip has none either. It also refuses a watcher that reconnects.
- **A lost task that's split can't be skipped** (the open question in NOTES.md). Skipping its leaves did complete it.
- **Any client can skip a task that another has just declared, or forget a job whose worker has just dropped.** Neither can be undone.

### Tried, with nothing wrong
- 60,000 random steps by three workers and three watchers, beside a new model with exact fractions, across 240 runs that ended by SIGKILL, SIGTERM or SIGINT.
- Odd numbers, steps, names, reasons and line ends, the longest line, and extreme values of `--keep`.
- Folders reached through links or odd names. A folder that was removed, moved or overwritten while in use. Each file missing, cut short or changed at every fifth byte, apart from the gap above.
- Pausing the broker for longer than the worker timeout, and silent workers that watch a busy job.
- Filling 128M to 1G with jobs of several shapes, then finishing or skipping them, and restarting. The loss of a worker with 500,000 jobs.

## 2027-01-07, at 6a4eef7
A second look at the same code, in places that the review above didn't try. Its two bugs are still open. Everything here was seen on the built program.

### Bugs
**3. A start that fails can cost an unfinished job.**
- Input: with `--data` and `--keep 4s`, a worker sends `start j`, `split j a:1 b:1`, `take j/a` and `report j/a 1 1`, and stays connected. Send SIGTERM. Start the broker while another program has its port, so that it exits with code 1 and never prints `listening on`. Wait 5 s, start it on a free port, and send `watch j 1 100` and `take j/b`. With the default `--keep`, that's a start that fails on Friday and is mended on Monday.
- Right answer: the job, beginning `task j lost 50.00% failed=0 lost=1`, and `ok` for the `take`. README.md says that a job that was still held counts `--keep` from startup. This broker never came up, so no worker had a moment in which to carry on. A copy of the folder that didn't go through the failed start gave just that answer.
- What it did: an empty picture and `error no_such_task`. The job was gone, with its finished task.

**4. When memory is tight, other connections can keep a worker's loss from being announced, for a minute or for as long as they stay.**
- Input: run with `STET_MEMORY=256M`. A worker makes the jobs `j0`, `j1` and `j2`, each split into 99 parts of 1,000 tasks with names of 64 bytes. A watcher sends `watch j0 0 100`, and keeps reading. 1,000 more, with receive buffers of 8 KB, each send `watch j0 2 1`, read one line and stall. The worker still gets `ok` for `start extra`, so the broker isn't full. Then it disconnects.
- Right answer: `task j0 lost 0.00% failed=0 lost=99099` after about a second. That's rule 5 in NOTES.md, which also says that watchers that stand in the way of a loss are cut off after a second.
- What it did: it sent the line after 59 s, and logged `couldn't finish a disconnect` each second until then. So did one such job with 2,000 stalled watchers, in two runs of two. With three jobs and 600, it took 0.1 s.
- Nobody has to stall. In place of the 1,000, let 6,000 clients each send `watch j0 0 100`, read the reply and stay connected. About 2,600 get `ok`, and the rest `error full`. The loss still hadn't been announced after 150 s. Meanwhile `take` got `error taken` and `forget` got `error job_in_use`, even for a job of one task that the worker had started last. It was announced once those clients left. 512M with nine jobs and 9,800 clients was stuck too, for the 20 s that I waited. NOTES.md does say that a loss is tried again when memory is short, but here the tries never get anywhere.

### For the owner to decide
- **Watchers slow a job down even when they're sent almost nothing.** Taking and finishing 99,000 tasks took 27 s with no watcher. It took 161 s with 5,000 watchers of one leaf each, and 258 s with 100 watchers of 256 leaves each.
- **Forgetting several large jobs at once cuts off a watcher that's reading at full speed.** With six jobs of 99,100 tasks, it got `bye too_slow` after 12,735 lines. That's within README.md's limit, but the same watcher heard every line when 19 such jobs were lost at once.
- **The time to start depends on the job's shape.** 98,000 partly done tasks with totals of 15 digits took 5 to 7 s when the job was first split in two. README.md's slowest figure for one job is 4.0 s.

### Tried, with nothing wrong
- 380 runs with a kill, a SIGTERM, an I/O error or a full disk injected at a call on the folder, from startup to shutdown. Every job and every answered command came back.
- Syncs of 3 s with `--worker-timeout 2s`, a stall of 30 s with one of 10 s, and a pause of 33 s while saving. No live worker was timed out, and the broker didn't give up.
- One or two of SIGTERM and SIGINT under pipelined reports, with and without a stalled watcher. A SIGTERM as 9,900 workers left.
- 3,000 scripts that send and close, in a burst, with resets, or while the broker is paused or stopping. A client that closes only its sending side.
- Three brokers racing for a new folder, one folder inside another, and someone else's file named `jobs.0`.
- Expiry of a job that had been idle for 30 days, far longer than the machine had been up. Losses, expiry and a reading watcher beside workers that never pause.
- Filling 128M to 1800M with jobs of five shapes, restarting in the same memory, and then skipping and forgetting. Thousands of unfinished lines of 120 KB in full memory.
- Names and reasons that look like HTTP or like the broker's own lines, and its output sent back to it.
