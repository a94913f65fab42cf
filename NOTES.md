# Notes

## Open questions
SPEC.md is a short brief, so these were decided here. Each would be a visible change to reverse.

- **Can a task gain children later?** No. A task is split once, into all of its children. Otherwise a parent could complete before its next child was declared. Work that's found later goes under a child that was set aside for it.
- **Does one failure fail the whole job?** No. A failed or lost task can be taken again, so the tasks above it keep their own status, and count the failed and lost tasks below them.
- **Who may connect?** Anyone who can reach the port. The brief has no accounts, so a worker is just its connection.
- **Do jobs survive a restart of the broker?** No. The brief doesn't ask for it, and workers have to start their jobs again.

## Rules that must always hold
1. A task is shown as complete, or at 100%, only when every one of its children is complete.
2. A parent's progress is the exact weighted sum of its children's. It's rounded only for display.
3. However coarse my step is, I'm told of every failure and every finish.
4. I'm sent only the branch, the depth and the fineness that I asked for.
5. When a worker disappears, all of its unfinished tasks are announced as lost, and nobody else's are.
6. If I start watching late, I get the current picture, and then every later change, with no gap between them.
7. No other worker can change a task while I'm running it.
