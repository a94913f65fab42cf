# Nested job progress broker

A TCP server that rolls workers' progress up a tree of tasks, and sends each watcher only the depth and fineness that it asked for. It keeps everything in memory, so jobs don't survive a restart. It has no sign-in and no quota for each client, so one client can fill it. Listen only where you trust everyone who can connect.

    stet build
    tmp/main --listen 127.0.0.1:9000

`--worker-timeout 60s` is how long a worker may be silent. `--keep 24h` is how long a job is kept once no worker holds any of its tasks.

## An example
Three clients connect, with any tool that sends lines. Each command is answered with `ok`, which is left out here.

    watcher> watch import 0 25
    lead>    start import
    watcher< task import running 0.00% failed=0 lost=0
    lead>    split import users:1 orders:3
    lead>    take import/users
    lead>    report import/users 500 500
    watcher< task import running 25.00% failed=0 lost=0
    helper>  take import/orders
    helper>  report import/orders 10 90
    helper>  report import/orders 40 90
    watcher< task import running 58.33% failed=0 lost=0
    helper disconnects
    watcher< task import running 58.33% failed=0 lost=1
    lead>    take import/orders
    watcher< task import running 58.33% failed=0 lost=0
    lead>    report import/orders 90 90
    watcher< task import done 100.00% failed=0 lost=0

## The protocol
A command is one line, which has to be UTF-8 apart from any reason. Its reply is `ok` or `error WORD`, and comes after any updates that it caused. A refused command changes nothing. Commands may be pipelined, but a client that stays connected has to read its replies.

A path such as `import/orders/part-1` is a job's name and then a child's at each level. A name has up to 64 of `A-Z a-z 0-9 . _ -`.

| Command | What it does |
|-|-|
| `start JOB` | Makes a job, whose top task you're now running. |
| `split PATH NAME:WEIGHT …` | Gives a task that you're running all of its children, which are then `waiting`. From here on its progress is theirs, so it can't be reported on, failed or split again. |
| `take PATH` | Starts running a task that's waiting, failed or lost, whoever declared it. It keeps the progress that it had. |
| `report PATH DONE TOTAL` | Says how many units of a task that you're running are finished, in all. When `DONE` equals `TOTAL`, the task is `done` for good. For a task with nothing to count, send `1 1`. |
| `fail PATH [REASON]` | Marks a task that you're running as `failed`, and lets go of it. It's never refused for its reason. |
| `forget JOB` | Removes a job, unless another worker holds part of it. |
| `ping` | Does nothing. Once you've started or taken a task, you have to send some line within each worker timeout. |
| `watch PATH DEPTH STEP` | Sends the branch as it is now, and after the `ok`, its changes. Depth 0 is the task alone, 1 adds its children, and so on. `STEP` is a percentage from 0.01 to 100. The task needn't exist yet. |
| `unwatch PATH` | Ends that watch. |

A worker *holds* the tasks that it's running, and those that it declared and nobody has taken yet. When its connection ends, for any reason, they become `lost`.

Being sent updates can make a worker's timeout late, since its silence is only checked between writes. One that's still reading a backlog isn't timed out until that ends, and one that hangs with updates waiting can take two timeouts or a little more to be lost. So a worker that wants to watch should do it on a second connection.

A reason may be whatever a tool printed, on one line. Each run of ASCII white space in it becomes one space. Then each control character, line or paragraph separator and mark of text direction becomes a `?`, and so does each byte that isn't part of a UTF-8 character. Last, it's cut to the whole characters that fit in 256 bytes, and a space at its end is dropped.

Watchers are sent these lines:

    task PATH STATUS PERCENT% failed=N lost=N [REASON]
    gone PATH

`STATUS` is `waiting`, `running`, `done`, `failed` or `lost`. `PERCENT` is rounded down to two places. The two counts are of tasks below this one at any depth, so a shallow watcher still hears of deep trouble. A line is sent when a task appears or is forgotten, when its status or a count changes, and when its percentage crosses a multiple of the step.

| `error` | Because |
|-|-|
| `bad_arguments`, `bad_path`, `bad_children`, `bad_units`, `bad_depth`, `bad_step`, `duplicate_name` | The command is malformed, or a value is out of range |
| `no_such_task`, `job_exists`, `not_watching` | The name is unknown, or already in use |
| `taken`, `not_yours`, `job_in_use` | Another worker has the task, or you haven't taken it |
| `already_done`, `already_split` | It's too late for that command |
| `too_deep`, `job_too_large`, `too_many_watches`, `full` | A limit was reached |

When the broker closes a connection, it tries to say why: `bye` and then `bad_command`, `line_too_long`, `timed_out`, `too_slow`, `full` or `shutting_down`.

**Limits.** Weights and totals go from 1 to 10^15. A task has up to 1,000 children, a job 16 levels and 100,000 tasks, and the broker 2,000,000 tasks if memory allows. A line has up to 128 KB, even a `fail`. A connection has up to 256 watches, and is cut off as `too_slow` if a change arrives while 250,000 lines are waiting for it. Only the lines that it asked for count, until they're handed to the network, and a picture doesn't. If memory runs short, the watchers whose backlogs take the most are cut off sooner, as `full`.

## Leaving, and being heard
When a client closes, the broker runs every whole line that reached it, in order, even though the replies can't be delivered. Only then does it announce what the client still holds as lost. It never runs an unfinished last line, or anything after it has itself ended the connection.

Lines that the network throws away can't be recovered. Closing with replies unread resets the connection, and then the client's system drops whatever it hadn't yet delivered. Linux keeps what had reached the broker's machine, but other systems and proxies may drop that too. So to be sure that it was heard, a script has to read the reply to its last line before it closes:

    exec 3<>/dev/tcp/127.0.0.1/9000    # This is bash.
    printf 'start import\nreport import 1 1\n' >&3
    for command in start report; do
      read -r reply <&3 && [ "$reply" = ok ] || exit 1
    done
    exec 3>&-

Replies come in order, one for each line. A script that sends many thousands of lines should read as it goes, since the broker waits while its replies are backed up.

## What's proved, and what's only tested
The proofs are about one line, or one job's tree and one change to it, and cover the calls that don't panic or run out of memory.

Proved, of every line that's read (src/command.stet):
- `fail` and a valid path are read as a failure of that task, whatever bytes follow.
- The reason that's kept is UTF-8 of at most 256 bytes, with no control character and no line or paragraph separator. Just what's kept of it is only tested.

Proved, of every task in every tree (src/task.stet):
- A parent is complete exactly when every child is, and a task's percentage is 100 exactly when it's complete.
- A parent's progress is the exact weighted sum of its children's, and its percentage is that, rounded down. The library's greatest common divisor, which keeps fractions short, is checked on every call.
- Its counts of the tasks below it, and of the failed and lost ones, are right. No two of its children share a name.

Proved, of what workers do to a tree (src/actions.stet and src/ownership.stet):
- The tree accepts every valid `take`, `split`, `report` and `fail`, and gives any other its own error. The broker's limits can still refuse a `split`, and those are only tested.
- A report sets its task to exactly `DONE`/`TOTAL`. A split makes just the children that were declared, waiting at 0%, with their weights. `take` and `fail` set the status and keep the progress. The tasks above follow their children, and no other task changes.
- A task without children becomes complete only by a report whose `DONE` equals its `TOTAL`, and then stays so.
- None of those four changes a task that another worker is running, except that a split task follows its children.
- Removing a worker marks every task that it held as lost. It changes no other task's status, and no task's progress.
- The tests of whether a job is idle, and of whether another worker holds part of it, are right. That expiry and `forget` obey them is only tested.

Proved, of what a watcher is told about a change (src/differences.stet, src/owed.stet and src/selections.stet):
- Every task that looks different after an action or a loss is found, although unchanged branches are skipped. So is every task of a new or forgotten job.
- The part that's picked for a connection has each of those that its watches are owed, once, and no other. The count that its limit goes by is the number of them.
- A watch is owed nothing outside its branch and depth. Within them it's owed every change of status or counts, whatever the step, so no step hides a failure, a loss or a finish. It's owed a new percentage alone just when that crosses a multiple of the step.

Proved, of writing one message to a watcher (src/outbox.stet and src/unwritten.stet):
- News is written as one line for each task in its part, children first, at any depth and width. If many watchers want different parts of one large change, some parts are picked out only as they're sent, and those too have just the lines that are owed.
- A picture is written as one line for each task of its branch down to its depth, parents first.
- Writing stops only when a chunk is full, and goes on from there with no line lost or repeated. The queue that takes an outbox from one message to the next is only tested, and so is the wording of a line.

The proofs stop there, and the rest is only tested:
- The rest of reading a command, looking up its job and that job's watchers, remembering which jobs a worker is in, and queuing each watcher's messages. Random sessions are compared with a plain model (src/model.tests), line for line and error for error, with amounts up to 10^15. Their trees are small, so the limits have tests of their own, and src/outbox.tests draws jobs of every depth and of the greatest width.
- Noticing that a worker has gone, trying its loss again, timeouts, expiry, shutdown, a watcher that stalls in its picture, and clients that race. These run on a simulated network (src/main.tests).
- That a client's last lines are run however it leaves, and not once the broker has cut it off. Random sessions on real sockets are compared with ones that read every reply (test/leaving.py).
- The limit of 250,000 lines, to the line (src/audience.tests).
- The largest job and lines, very long fractions, 500 watchers, stalled watchers and short-lived workers, on the built program (test/sizes.py).
- That a watcher that keeps reading isn't cut off when several large jobs are lost or expire at once (test/bursts.py).
- That a departed worker is still announced as lost when tasks, watches, backlogs, expired jobs or reasons have filled memory, or many watchers want different parts of its job (test/memory.py, test/selections.py and test/watches.py). The room that's kept for that is an estimate.
- That a worker is refused, and not dropped, when its own work has used up memory (test/takes.py).
