# Nested job progress broker

A long import or build often splits into tasks that run on different machines, and it's hard to tell how far along the whole job is. This broker is a TCP server that keeps track of that. *Workers* tell it how their job is divided and how much they've finished, and it adds their progress up the tree of tasks. *Watchers* follow any branch of a job, and each is sent only as much detail as it asked for. If a worker disappears, its unfinished tasks are announced as lost, so that another can take them over.

## Running it
Build the broker and start it. It prints `listening on 127.0.0.1:9000`, and runs until you press Ctrl-C.

    stet build
    tmp/main --listen 127.0.0.1:9000

| Option | What it sets |
|-|-|
| `--listen HOST:PORT` | This is where workers and watchers connect. It's required. |
| `--data DIR` | This is the folder in which to keep jobs. Without it, they don't survive a restart. |
| `--worker-timeout 60s` | This is how long a worker may be silent before its tasks are lost. |
| `--keep 24h` | This is how long a job is kept once no worker holds any of its tasks. |

The broker has no sign-in and no quota for each client, so one client can fill it. Listen only where you trust everyone who can connect.

## A first job
A client is any program that can send lines of text over TCP. With the broker running, paste this into bash in a second terminal. It connects a watcher and two workers. The watcher follows the job `import` as a whole, in steps of 25%. The lead splits that job in two, and its helper disconnects partway through the larger part.

```bash
exec 3<>/dev/tcp/127.0.0.1/9000 4<>/dev/tcp/127.0.0.1/9000 5<>/dev/tcp/127.0.0.1/9000
watcher=3 lead=4 helper=5
ask() { echo "$2" >&"$1"; read -r reply <&"$1"; echo "$2: $reply"; }
hear() { read -r line <&"$watcher"; echo "    $line"; }

ask $watcher 'watch import 0 25'
ask $lead 'start import'; hear
ask $lead 'split import users:1 orders:3'
ask $lead 'take import/users'
ask $lead 'report import/users 500 500'; hear
ask $helper 'take import/orders'
ask $helper 'report import/orders 10 90'
ask $helper 'report import/orders 40 90'; hear
exec 5>&-; echo 'The helper disconnects.'; hear
ask $lead 'take import/orders'; hear
ask $lead 'report import/orders 90 90'; hear
ask $lead 'forget import'; hear
exec 3>&- 4>&-
```

It prints each command with its reply. The indented lines are what the watcher is sent.

```text
watch import 0 25: ok
start import: ok
    task import running 0.00% failed=0 lost=0
split import users:1 orders:3: ok
take import/users: ok
report import/users 500 500: ok
    task import running 25.00% failed=0 lost=0
take import/orders: ok
report import/orders 10 90: ok
report import/orders 40 90: ok
    task import running 58.33% failed=0 lost=0
The helper disconnects.
    task import running 58.33% failed=0 lost=1
take import/orders: ok
    task import running 58.33% failed=0 lost=0
report import/orders 90 90: ok
    task import done 100.00% failed=0 lost=0
forget import: ok
    gone import
```

`users` has a quarter of the weight, so finishing it takes the job to 25%. The watcher isn't told of the report of 10 in 90, since 33.33% doesn't reach its next step. It's told of the loss and the finish whatever its step is.

## The protocol
A command is one line, which has to be UTF-8 apart from any reason. Its reply is `ok` or `error WORD`, and comes after any updates that it caused. A refused command changes nothing. Commands may be pipelined, but a client that stays connected has to read its replies.

A path such as `import/orders/part-1` is a job's name and then a child's at each level. A name has up to 64 of `A-Z a-z 0-9 . _ -`.

| Command | What it does |
|-|-|
| `start JOB` | Makes a job, whose top task you're now running. |
| `split PATH NAME:WEIGHT …` | Gives a task that you're running all of its children, which are then `waiting`. From here on its progress is theirs, so it can't be reported on, failed, skipped or split again. |
| `take PATH` | Starts running a task that's waiting, failed or lost, whoever declared it. It keeps the progress that it had. |
| `report PATH DONE TOTAL` | Says how many units of a task that you're running are finished, in all. When `DONE` equals `TOTAL`, the task is `done` for good. For a task with nothing to count, send `1 1`. |
| `fail PATH [REASON]` | Marks a task that you're running as `failed`, and lets go of it. It's never refused for its reason. |
| `skip PATH` | Gives up on a task that's waiting, failed or lost, which becomes `done` for good, at 100%, and is shown as `skipped`. Any client may send it, and doesn't become a worker by that. A task that's running gets `error taken`, even from its own worker. A lost task that's split gets `error already_split`, since others may be running its children, so skip the unfinished ones instead. It's never refused as `full`. |
| `forget JOB` | Removes a job, unless another worker holds part of it. |
| `ping` | Does nothing. Once you've started or taken a task, you have to send something within each worker timeout. |
| `watch PATH DEPTH STEP` | Sends the branch as it is now, and after the `ok`, its changes. Depth 0 is the task alone, 1 adds its children, and so on. `STEP` is a percentage from 0.01 to 100. The task needn't exist yet. |
| `unwatch PATH` | Ends that watch. |

A worker *holds* the tasks that it's running, and those that it declared and nobody has taken yet. When its connection ends, for any reason, they become `lost`.

### What watchers are sent
There are two kinds of line:

    task PATH STATUS PERCENT% failed=N lost=N [skipped] [REASON]
    gone PATH

`STATUS` is `waiting`, `running`, `done`, `failed` or `lost`. `PERCENT` is rounded down to two places. The two counts are of tasks below this one at any depth, so a shallow watcher still hears of deep trouble. A task that was skipped is `done`, with the word `skipped` after its counts, and then its reason if it was `failed` with one. The tasks above it don't get the word. A line is sent when a task appears or is forgotten, when its status or a count changes, and when its percentage crosses a multiple of the step.

A watch begins with a *picture* of its branch as it is now, which lists a parent before its children. A later change lists children first, so a parent is never shown as complete ahead of them. A change that several of a connection's watches want is sent once.

A reason may be whatever a tool printed, on one line. Each run of ASCII white space in it becomes one space. Then each control character, line or paragraph separator and mark of text direction becomes a `?`, and so does each byte that isn't part of a UTF-8 character. Last, it's cut to the whole characters that fit in 256 bytes, and a space at its end is dropped.

### Errors
| `error` | Because |
|-|-|
| `bad_arguments`, `bad_path`, `bad_children`, `bad_units`, `bad_depth`, `bad_step`, `duplicate_name` | The command is malformed, or a value is out of range |
| `no_such_task`, `job_exists`, `not_watching` | The name is unknown, or already in use |
| `taken`, `not_yours`, `job_in_use` | Another worker has the task, or you haven't taken it. For a `skip`, anyone is running it |
| `already_done`, `already_split` | It's too late for that command |
| `too_deep`, `job_too_large`, `too_many_watches`, `full` | A limit was reached |

When the broker closes a connection, it tries to say why: `bye` and then `bad_command`, `line_too_long`, `timed_out`, `too_slow`, `full` or `shutting_down`.

### When a worker goes silent or leaves
A worker that's still sending bytes isn't silent, even if its line is unfinished, since a long line may be slow to arrive.

Being sent updates can make a worker's timeout late, since its silence is only checked between writes. One that's still reading a backlog isn't timed out until that ends, and one that hangs with updates waiting can take two timeouts or a little more to be lost. So a worker that wants to watch should do it on a second connection.

When a client closes, the broker runs every whole line that reached it, in order, even though the replies can't be delivered. Only then does it announce what the client still holds as lost. It never runs an unfinished last line, or anything after it has itself ended the connection.

Lines that the network throws away can't be recovered. Closing with replies unread resets the connection, and then the client's system drops whatever it hadn't yet delivered. Linux keeps what had reached the broker's machine, but other systems and proxies may drop that too. So to be sure that it was heard, a script has to read the reply to its last line before it closes:

    exec 3<>/dev/tcp/127.0.0.1/9000    # This is bash.
    printf 'start import\nreport import 1 1\n' >&3
    for command in start report; do
      read -r reply <&3 && [ "$reply" = ok ] || exit 1
    done
    exec 3>&-

Replies come in order, one for each line. A script that sends many thousands of lines should read as it goes, since the broker waits while its replies are backed up.

## Keeping jobs across a restart
With `--data DIR`, the broker keeps its jobs in that folder, which it makes if it's missing. Without it, nothing is written. A broker that's started on the same folder has every job again before it prints `listening on`. Each task has its children, weight, exact progress, status and reason, except that those that were `running` or `waiting` are now `lost`. A task that was skipped is still shown as `skipped`. A folder from before there was a `skip` opens as usual, but from then on the older broker refuses it.

A crash is a kill or a loss of power, at any moment.
- A `start`, `split`, `take`, `fail`, `skip`, `forget`, finishing `report` or expiry is safe from a crash before any client learns of it. Pipelined commands share a sync of the disk.
- A `report` short of its total may be answered and announced first. It's safe within a second, however busy other jobs are, if a sync takes less than about 0.4 s. All other work waits while saving is behind.
- A job comes back as it stood at some moment. SIGTERM and SIGINT lose no accepted command.

A restart doesn't renew `--keep`. A job that nobody held goes on counting by the calendar, even while the broker is down. One that was still held counts from startup, and so does one whose date seems to be in the future. The `--keep` that's now given applies. Startup is the moment of `listening on`, so a start that fails before that leaves every job, and the time that it counts from, as it was.

### Carrying on
Connections and watches don't come back. A watcher connects and watches again, and its picture says what's left. A worker connects, takes its task again, and reports where it really is. If it doesn't know whether its finish was heard, `error already_done` says that it was, or that the task has since been finished by another worker or skipped.

    the broker restarts while a worker is running import/orders
    watcher> watch import 1 25
    watcher< task import lost 58.33% failed=0 lost=1
    watcher< task import/users done 100.00% failed=0 lost=0
    watcher< task import/orders lost 44.44% failed=0 lost=0
    worker>  take import/orders
    watcher< task import/orders running 44.44% failed=0 lost=0
    watcher< task import lost 58.33% failed=0 lost=0
    worker>  report import/orders 90 90
    watcher< task import/orders done 100.00% failed=0 lost=0
    watcher< task import done 100.00% failed=0 lost=0

### Trouble
The broker says why on standard error, and exits with code 1, if the folder can't be made or used, if another broker is using it, or if what was saved is damaged. It leaves a damaged folder as it was. It also exits with 1 if saving fails while it runs, and then nobody is told of a change that had to be saved first. Copy or restore the folder only as a whole, and while the broker is stopped.

Everything that's saved has a checksum. But some damage can't be told from a write that a crash cut short. The broker then starts with the jobs as they stood before the damaged part, and keeps the start of any bytes that it drops in `jobs.torn`:
- After a crash, damage to the changes of the very last sync, unless the broker had then been quiet for 0.1 s.
- After a crash, the loss of the log's end, back as far as the point where it was last rewritten.

Nor can it tell an emptied folder from a new one, or an old copy from the latest. It ignores damage to bytes that it doesn't need, such as the zeros that pad the log.

## What's proved, and what's only tested
A proof holds for every input, where a test tries only some. The proofs here are about one line that's read, or one job's tree and one change to it, and they cover the calls that don't panic or run out of memory. What joins those pieces is only tested: most of reading a command, looking up its job and that job's watchers, remembering which jobs a worker is in, and queuing each watcher's messages. For that, random sessions are compared with a plain model, line for line and error for error (src/model.tests and src/talk.tests). Races, timeouts and crashes are simulated (src/main.tests and src/restarts.tests). The scripts in test/ run the built broker, and each is named for the rule that it checks.

To run all of it, use `stet prove --thorough` and then `stet test --thorough --scripts`.

### Progress is exact, and a task is complete only when its children are
It's proved, of every task in every tree, that:
- A parent is complete exactly when every child is, and a task's percentage is 100 exactly when it's complete. A skipped task counts as complete.
- A parent's progress is the exact weighted sum of its children's, and its percentage is that, rounded down.
- Its counts of the tasks below it, and of the failed and lost ones, are right. No two of its children share a name.

The library's greatest common divisor, which keeps fractions short, isn't proved, but is checked on every call. The claims are in src/task.stet.

### A command does what it says, and leaves other workers' tasks alone
It's proved that:
- The tree accepts every valid `take`, `split`, `report`, `fail` and `skip`, and gives any other the right error.
- A report sets its task to exactly `DONE`/`TOTAL`. A split makes just the children that were declared, waiting at 0%, with their weights. `take` and `fail` set the status and keep the progress. A skip makes its task skipped, at 100%, with the reason that it had if it was failed. The tasks above follow their children, and no other task changes.
- None of those five changes a task that another worker is running, except that a split task follows its children.
- The broker can rightly tell whether anyone holds part of a job, and whether another worker does.

That expiry and `forget` go by those answers is only tested. So is what the broker does at its limits, where it can refuse a command that the tree would accept. The claims are stated in src/actions.stet and src/ownership.stet.

### Skipped work never passes for finished work
It's proved that a task without children becomes plain `done` only by a report whose `DONE` equals its `TOTAL`. A task becomes skipped only by a skip that names it while it's waiting, failed or lost, and a parent is never skipped itself. No later action changes either, so a finished task never becomes skipped, and a skipped one never becomes plain `done`.

That a watcher's line has the word `skipped` is only tested, and so is what a skip does to timeouts and expiry.

### A watcher gets what it asked for, and no step hides a failure or a finish
It's proved that:
- Every task that looks different after an action or a loss is found. So is every task of a new or forgotten job.
- A watch is owed nothing outside its branch and depth. Within them it's owed every change of status or counts, whatever the step. It's owed a new percentage alone just when that crosses a multiple of the step.
- A connection's share of a change has each task that its watches are owed, once, and no other. Its lines are counted correctly, and are written one for each task, children first, at any depth and width.
- A picture is written as one line for each task of its branch down to its depth, parents first.
- A long message is written in pieces, with no line lost or repeated.

It's only tested that a picture is the current one, with no gap before the changes that follow, and that the broker goes on from one message to the next. The same goes for the text of each line, and for when a watcher is cut off, whether at 250,000 lines or for memory. The claims are stated in src/differences.stet, src/owed.stet, src/selections.stet, src/outbox.stet and src/unwritten.stet.

### A failure is read whatever its reason, and the reason is safe to print
It's proved that `fail` and a valid path are read as a failure of that task, whatever bytes follow. The reason that's kept is UTF-8 of at most 256 bytes, with no control character and no line or paragraph separator.

Just what's kept of the reason is only tested, and a full broker drops it. The claims are in src/command.stet.

### A worker that disappears loses its own tasks, and nobody else's
It's proved that removing a worker from a tree marks every task that it held as lost. It changes no other task's status, and no task's progress. That claim is stated in src/ownership.stet.

The rest is only tested:
- The broker notices that a worker has gone or is silent, and tries its loss again if it has to.
- A client's last lines are run however it leaves, and not once the broker has cut it off.
- The loss is announced even in full memory, or beside thousands of other clients. The room that's kept for that is an estimate.
- Other clients wait two seconds at most while thousands of workers leave.

### With `--data`, a job comes back as it stood
It's proved that:
- If a job's saved tree matches the live one, it still does after a worker's loss, or after an accepted action is replayed on it. That replay always works.
- A tree that's restored from a matching one has the same children in the same order, with the same weights, exact progress, statuses and reasons, except that whatever was held is lost. So a task that was saved as done comes back done, and it comes back skipped exactly if it was skipped.

Those claims are stated in src/saved_task.stet and src/restoring.stet. The rest is only tested:
- The two trees match to begin with, for a new job and after each rewrite of the folder, and a rewrite keeps every job.
- A change that has to be saved reaches the disk before anyone is told of it, and is read back. Losses of power and failing disks are simulated, and the built broker is killed at random moments.
- A report is saved within a second while other jobs keep the broker busy. That script only kills the broker. That other work also waits for the sync, as a loss of power needs, is tested in src/storage.tests.
- `--keep` goes on counting across restarts, and a start that fails costs no job.
- A folder that's in use or damaged is refused, with the exceptions under "Trouble" above. One from an earlier broker opens.
- Tasks can be taken and watched again after a restart in full memory. The room that's kept for that is an estimate.

## Limits and costs
Weights and totals go from 1 to 10^15. A task has up to 1,000 children, a job 16 levels and 100,000 tasks, and the broker 2,000,000 tasks if memory allows. A line has up to 128 KB, even a `fail`. A connection has up to 256 watches, and is cut off as `too_slow` if a change arrives while 250,000 lines are waiting for it. Only the lines that it asked for count, until they're handed to the network, and a picture doesn't. If memory runs short, the watchers whose backlogs take the most are cut off sooner, as `full`.

### Memory
The limit is `STET_MEMORY`, such as `2G`, or else the container's or the machine's. The broker keeps room to announce a loss, which is 64 MB once it has 100,000 tasks. It's `full` when what it holds and that room come to 70% of the limit. An idle connection takes about 13 KB. If connections would use that room, new ones get `bye full`, though one for each MB of the limit is always let in. Clients that have stopped reading are disconnected if their buffers are in the way, with no `bye`.

With `--data`, it also keeps room for a restart in the same memory, so that workers can take their tasks again and watchers can watch. That's 40 bytes for each task and 64 to 300 for each job. `start` and `split` are refused sooner still, to leave 1% of the limit for watchers, and room for the tables of jobs to grow. Near that point, a restart may be enough to have those two refused. These are about the most that it then holds, with short names:

| With `--data` and | Jobs of 99,100 tasks | Finished jobs of one task | Running jobs of one task |
|-|-:|-:|-:|
| `STET_MEMORY=256M` | 3 | 160,000 | 100,000 |
| `STET_MEMORY=1G` | 20 | 1,040,000 | 520,000 |
| `STET_MEMORY=1500M` | 20 | 1,450,000 | 940,000 |

### Disk and startup
The folder holds one copy of the jobs, and a log of the changes since. It's rewritten at each start and stop, when the log outgrows both the copy and 1 MB, and when half of the tasks have gone. So it stays within about twice the size of the copy, plus 1 MB, and needs room for one more copy during a rewrite.

These are for one job of 100,000 tasks, after a kill, on a 4-core virtual machine whose disk syncs in 0.1 ms:

| The job | One copy | Time to start |
|-|-:|-:|
| Short names, all waiting or all done | 2.9 MB | 0.1 s |
| The longest names, each failed with the longest reason | 35 MB | 0.4 s |
| Each partly done, with unrelated totals of 15 digits | 4.2 MB | 3.6 s |
| The same, 16 levels deep | 4.2 MB | 4.0 s |

The last two are the time that it takes to add up exact fractions. A broker with 2,000,000 tasks started in 1.6 s as 20 jobs, and in 4.8 s as 2,000,000 jobs. Starting briefly takes up to half as much memory again as running does.

### Speed
With `--data`, the broker takes somewhat fewer reports each second.

| Pipelined reports short of their total, each second | Without `--data` | With it |
|-|-:|-:|
| A job of one task | 520,000 | 360,000 |
| A job of 99,100 tasks | 30,000 | 26,000 |
| The longest path | 64,000 | 41,000 |

Two cases are much slower. Many watches on single leaves slow their job down, even though they're sent almost nothing. Taking and finishing 99,000 tasks took 27 s with no watcher, 161 s with 5,000 watchers of one leaf each, and 258 s with 100 watchers of 256 leaves each. Reporting on many partly done tasks with unrelated totals is slow too, since the exact fractions grow long. Taking, partly reporting and failing 99,000 tasks took about 3 minutes with weights and totals of 9 digits, and 6 minutes with 15.
