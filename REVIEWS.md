# Reviews

## 2027-01-07, at 111a3f0
Everything here was seen on the built program.

### Bugs
**1. After a restart in the same memory, workers can't carry on, although the broker wasn't full before it.**
- Input: run with `STET_MEMORY=1500M` and `--data`. Send `start own` and `report own 1 3`, and then `start N` and `report N 1 1` for 1,650,000 values of N. `start extra`, `take own` and `watch own 0 1` all still get `ok`. Send SIGTERM, start again with the same settings, and send `take own` and `watch own 0 1`.
- Right answer: `ok` to both. The jobs and the memory are the same, and "Carrying on" in README.md says that a worker takes its task again and a watcher watches again. Even a full broker is meant to let work finish (NOTES.md).
- What it did: `error full` to both, and to `start`. It was the same 20 s later, and after a second restart. With 1,600,000 jobs, `watch` and `start` were refused, and with 1,500,000 nothing was. `take` was also refused after restarting a broker that had just filled 2G with 1,316,500 failed jobs (names of 64 bytes, reasons of 256).

**2. A crash can lose a report that was answered and announced more than a second earlier.**
- Input: with `--data`, a lead splits job `j` into 99 parts of 1,000 tasks. 1,000 watchers each send `watch LEAF 0 1` for 50 leaves picked at random. Another worker sends `start o`, and a second later `report o 1 2`. It reads the `ok`, and a watcher of `o` reads 50.00%. The lead disconnects at once. Send SIGKILL 2 s later, start again, and send `watch o 0 1`.
- Right answer: `task o lost 50.00% failed=0 lost=0`. README.md says that such a report is safe within a second unless syncs are slow, and they weren't.
- What it did: `task o lost 0.00% failed=0 lost=0`. So did 300 watchers with 256 watches each, in two runs of two. The report was kept with 2,000 watchers of 10 leaves each.

### For the owner to decide
These are slow cases, and gaps that README.md or NOTES.md already names.
- **Many workers leaving one large job at once hold up every client.** Each was running one of 99,000 tasks, spread over all 99 parts. A client of another job waited 2 s for a reply when 2,000 left, 11 s for 5,000 and 39 s for 9,900. Every loss was announced.
- **Many partly done tasks make their job slow.** Taking, partly reporting and failing 99,000 tasks with unrelated weights and totals took about 3 minutes with 9 digits, and 6 with 15. By the end it got through 150 to 350 tasks a second. README.md gives only the time to restart such a job.
- **One stalled watcher can delay everyone's news of a loss.** With a watcher near its limit that also watched a worker's 20 jobs of 30,000 tasks, another watcher heard of the last job's loss after 21 s.
- **A worker's timeout can be late.** With `--worker-timeout 2s`, one that hung with updates waiting was lost after 4 s. One that sent a space every 0.3 s, and never a whole line, still held its task after 12 s, though README.md asks for a line.
- **A script that closes without reading can lose its finish.** One that sent 1,000 reports ended as `done`, but one that sent 300,000 ended as `lost` at 48%.
- **A log that's cut short after a crash undoes what clients were told.** The broker started, with a message on standard error, and a skipped job came back as `lost` or not at all. After a clean stop, every such cut was refused.
- **A full broker drops a failure's reason,** so a later skip has none either. It also refuses a watcher that reconnects.
- **A lost task that's split can't be skipped** (the open question in NOTES.md). Skipping its leaves did complete it.
- **Any client can skip a task that another has just declared, or forget a job whose worker has just dropped.** Neither can be undone.

### Tried, with nothing wrong
- 60,000 random steps by three workers and three watchers, beside a new model with exact fractions, across 240 runs that ended by SIGKILL, SIGTERM or SIGINT.
- Odd numbers, steps, names, reasons and line ends, the longest line, and extreme values of `--keep`.
- Folders reached through links or odd names. A folder that was removed, moved or overwritten while in use. Each file missing, cut short or changed at every fifth byte, apart from the gap above.
- Pausing the broker for longer than the worker timeout, and silent workers that watch a busy job.
- Filling 128M to 1G with jobs of several shapes, then finishing or skipping them, and restarting. The loss of a worker with 500,000 jobs.
