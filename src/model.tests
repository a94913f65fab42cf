// A slow, plain broker, written from SPEC.md, README.md and NOTES.md. It shares no code with the
// real one. It keeps a flat list of tasks, and works everything out again from the leaves each
// time.
import big { Integer }

data Row {
  path: Text,
  weight: Int,
  status: Text,
  holder: Int,
  reason: Text = "",
  done: Int = 0,
  total: Int = 1,
}

// A step or a percentage is in hundredths of a percent.
data Wish { client: Int, branch: Text, depth: Int, step: Int }
pub data Sight { path: Text, status: Text, percent: Int, counts: Text, reason: Text }

pub type Model { rows: List<Row> = [], wishes: List<Wish> = [] }

pub fn Model.new() -> Model { Model {} }

pub fn Model.paths(self) -> List<Text> { @rows.map(row => row.path) }

pub fn Model.holder(self, path: Str) -> Int? { @rows.first_where(row => row.path == path)?.holder }

// How far `path` is below `branch`, or none if it isn't in that branch.
fn distance(branch: Str, path: Str) -> Int? {
  rest = try path.strip_prefix(branch)
  if rest.is_empty() or rest.starts_with("/") { rest.count("/") } else { none }
}

fn Model.children(self, parent: Row) -> List<Row> {
  @rows.filter(row => distance(parent.path, row.path) == 1)
}

// Returns a numerator and a denominator, which are never reduced.
fn Model.progress(self, row: Row) -> (Integer, Integer) {
  children = @children(row)
  if children.is_empty() {
    return (Integer.from_int(row.done), Integer.from_int(row.total))
  }

  var top = Integer.from_int(0), bottom = Integer.from_int(1)
  for child in children {
    (child_top, child_bottom) = @progress(child)
    top = top.mul(child_bottom).add(child_top.mul(bottom).mul_int(child.weight))
    bottom = bottom.mul(child_bottom)
  }

  (top, bottom.mul_int(children.sum(child => child.weight)))
}

fn Model.is_done(self, row: Row) -> Bool {
  children = @children(row)
  if children.is_empty() { row.done == row.total } else { children.all(child => @is_done(child)) }
}

fn Model.status(self, row: Row) -> Text {
  if @is_done(row) { "done" } else { row.status }
}

fn Model.is_held(self, row: Row) -> Bool { @status(row) is "waiting" | "running" }

// Returns what a watcher would see of every task.
pub fn Model.sights(self) -> List<Sight> {
  statuses = @rows.map(row => (row.path, @status(row)))
  @rows.map(row => {
    below = statuses.filter(((path, _)) => distance(row.path, path) is some(n) and n > 0)
    failed = below.count(((_, status)) => status == "failed")
    lost = below.count(((_, status)) => status == "lost")
    (top, bottom) = @progress(row)
    percent = top.mul_int(10_000).div_rem_floor(bottom)?.quotient.to_int() else panic("no percent")
    counts = "failed={failed} lost={lost}"
    Sight { path: row.path, status: @status(row), percent, counts, reason: row.reason }
  })
}

fn Sight.line(self) -> Text {
  shown = "{@percent / 100}.{@percent / 10 % 10}{@percent % 10}%"
  "task {@path} {@status} {shown} {@counts} {@reason}".trim_end()
}

fn number(word: Str) -> Int { word.to_int() else panic("not a number: {word}") }

fn hundredths(word: Str) -> Int {
  (units, places) = word.cut('.')
  number("{units}{(places else "").pad_end(2, '0')}")
}

// Runs a well-formed command, and returns whether it's accepted.
pub fn Model.run(edit self, client: Int, command: Str) -> Bool {
  words = command.words().list()
  path = words[1]
  found = @rows.find_where(row => row.path == path)
  if words[0] is "watch" | "unwatch" {
    was_watched = @wishes.any(wish => wish.client == client and wish.branch == path)
    @wishes.retain(wish => wish.client != client or wish.branch != path)
    [_, _, depth, step] = words else return was_watched
    @wishes.push(Wish { client, branch: path, depth: number(depth), step: hundredths(step) })
    return true
  }

  if words[0] == "start" {
    if found is none {
      @rows.push(Row { path, weight: 1, status: "running", holder: client })
    }

    return found is none
  }

  at = found else return false
  if words[0] == "forget" {
    job = @rows.filter(row => distance(path, row.path) is not none)
    if job.any(row => @is_held(row) and row.holder != client) { return false }
    @rows.retain(row => distance(path, row.path) is none)
    return true
  }

  status = @status(@rows[at])
  is_mine = status == "running" and @rows[at].holder == client
  if words[0] == "take" {
    if not is_mine and status is "running" | "done" { return false }
    @rows[at] = Row { ..@rows[at], status: "running", holder: client, reason: "" }
    return true
  }

  if not is_mine or not @children(@rows[at]).is_empty() { return false }
  match words {
    ["fail", ..] => @rows[at] = Row { ..@rows[at], status: "failed", reason: words[2..].join(" ") }
    ["report", _, done, total] => {
      @rows[at] = Row { ..@rows[at], done: number(done), total: number(total) }
    }
    else => {
      for word in words[2..] {
        (name, weight) = word.cut(':')
        child = "{path}/{name}"
        @rows.push(Row {
          path: child,
          weight: number(weight else ""),
          status: "waiting",
          holder: client,
        })
      }
    }
  }

  true
}

pub fn Model.disconnect(edit self, client: Int) {
  @wishes.retain(wish => wish.client != client)
  for at in 0..@rows.size {
    if @is_held(@rows[at]) and @rows[at].holder == client { @rows[at].status = "lost" }
  }
}

fn Wish.covers(self, path: Str) -> Bool { distance(@branch, path) is some(n) and n <= @depth }

// The picture for the watch that was added last.
pub fn Model.picture(self) -> List<Text> {
  wish = @wishes.last() else panic("nothing is watched")
  @sights().filter(sight => wish.covers(sight.path)).map(sight => sight.line())
}

// The lines that `client` is owed for what differs between two sets of sights, in no particular
// order.
pub fn Model.news(self, before: [Sight], after: [Sight], client: Int) -> List<Text> {
  wishes = @wishes.filter(wish => wish.client == client)
  var lines = List<Text>()
  for was in before {
    is_gone = not after.any(now => now.path == was.path)
    if is_gone and wishes.any(wish => wish.covers(was.path)) { lines.push("gone {was.path}") }
  }

  for now in after {
    is_owed = wishes.any(wish => {
      if not wish.covers(now.path) { return false }
      was = before.first_where(other => other.path == now.path) else return true
      was.status != now.status
        or was.counts != now.counts
        or was.percent / wish.step != now.percent / wish.step
    })

    if is_owed { lines.push(now.line()) }
  }

  lines
}
