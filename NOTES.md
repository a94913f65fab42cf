# Notes

## Open questions
None.

## Rules that must always hold
1. A task is shown as complete, or at 100%, only when every one of its children is complete.
2. A parent's progress is the exact weighted sum of its children's. It's rounded only for display.
3. However coarse my step is, I'm told of every failure, loss and finish within my depth.
4. I'm sent only the branch, the depth and the fineness that I asked for.
5. If I start watching late, I get the current picture, and then every later change, with no gap between them.
6. When a worker disappears, all of its unfinished tasks are announced as lost, and nobody else's are. That doesn't wait for other clients to leave, however many are connected.
7. A task whose finish reached the broker is never announced as lost because its worker left without reading the replies.
8. No other worker can change a task while I'm running it.
9. When I fail a task that I'm running, its watchers hear of it, whatever my reason says.
10. No reason can pass for a line of its own, or send a watcher a control character or bytes that aren't UTF-8.
11. A task that was skipped is always shown with the word `skipped`, and one that its worker finished never is, even after a restart.
12. With `--data`, after a restart each job is exactly as it once stood, except that whatever was held is lost.
13. With `--data`, once anyone has been told that a task is done, no crash or restart undoes that. Only forgetting its job, or its expiry, removes it.
14. With `--data` and a prompt disk, a report that was answered more than a second before a crash survives it, however busy other jobs are.
15. A start that fails never removes a job, or shortens the time that it's kept.

## Other rules that a user would notice

### Tasks
- One failure doesn't fail its job. A failed or lost task can be taken again, so the tasks above it keep their own status, and count it.
- A report replaces the last one, so progress can go down and a total can change. Splitting a task that has reported puts it back to 0%.
- Taking a task that you're already running is accepted, and changes nothing.
- Taking a failed task drops its reason, even if it's then lost and skipped.
- A parent whose worker left stays `lost` while others work on its children, until it's taken again or they're all done.
- If several errors apply, a mistake in the line comes first, and then a lack of memory. Then come `no_such_task`, `already_done`, `taken` or `not_yours`, `already_split` and `duplicate_name`, in that order.

### Watches
- Watching a branch again replaces the earlier watch, and sends a new picture.
- A watch outlives its job, and follows the next job of that name.
- Changes are never merged or skipped for a slow watcher. It's cut off instead, and what was waiting for it is dropped.

### Connections
- A line that isn't a command, even an empty one or one that isn't UTF-8 outside a reason, closes the connection. A known command with bad arguments doesn't.
- A new client isn't turned away for having waited while the broker was busy.
- A client that has never started or taken a task may stay silent for ever, even in a full broker. But if it reads nothing for a minute while the broker is waiting to write, it's disconnected, with no `bye`.
- Cutting off a watcher ends its connection there and then, so no more of its lines are run, even if it closes before the `bye` can be written. The same goes for a client that's dropped for not reading, whether for time or for memory, unless it had already closed its sending side.

### Workers that leave
- A worker that reconnects is a new worker. It can take back the tasks that it was running only once the broker has seen the old connection end or time out.
- Workers that leave one job together are announced one at a time, between other clients' commands. Each still holds its tasks until its turn, which is several seconds for the last of 10,000.
- `forget` waits up to two seconds for the losses of workers that have left its job, and only then gets `error job_in_use`.
- A loss waits up to a second if announcing it could take a watcher of the job near its limit, or if memory is short and clients are behind. Any that still stand in its way are then cut off. Jobs that expire together are spaced out in the same way for a watcher that's near its limit.
- If there still isn't the memory to announce a loss, the tasks keep their status, and it's tried again each second. A shutdown announces no losses.

### When memory is short
- A full broker refuses `start`, `split` and `watch`, so that work that's under way can finish. While the first two are refused for memory, a failure is announced without its reason, but a skip keeps the one that its task had. If that work then uses up the spare memory too, `take` and any report short of its total are refused as `full`.
- Connections, their buffers and a stalled watcher's backlog count as memory in use, so they too can fill the broker. Any client whose write has stalled can be cut off for memory, even if it's a worker or watches nothing. Those that have stalled longest go first.
- The room for a restart is for the clients that the broker had room for when a task was last added. If more watches fill it after a restart, the last of them may not fit after the next.

### With `--data`
- A refusal or an empty picture can give a change away too. So every line that's sent waits until the changes before it are saved, even those of other jobs. It doesn't wait for reports that are short of their total, and the `ok` for one of those waits only for the connection's earlier lines. The exception is just before a change that's slow to announce, when those reports are saved first too.
- Saving is behind once a change has gone unsaved for 0.3 s. Commands, losses, expiry and the sending of updates then all wait until it's saved.
- A save that the disk hasn't finished in 30 seconds has failed. A rewrite of the folder that fails after startup is only logged, since every change is still being saved.
- A loss that leaves a job with no holder is saved before it's announced, since `--keep` counts from it.
- A job that counts `--keep` from a startup goes on counting from that one after the next restart. A job that had expired at a startup stays gone, even if `--keep` is then raised. A loss of power before any client is answered may undo both.
- The calendar clock only matters at startup. Setting it while the broker runs doesn't hasten or delay an expiry in that run.
- Each startup writes the jobs out afresh, so it fails if the disk has no room for a copy of them, counting those that have expired.
