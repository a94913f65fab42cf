// A slow, plain broker, written from SPEC.md and README.md. It shares no code with the real one.
// It keeps a flat list of tasks, and works everything out again from the leaves each time.

// Progress is counted in parts of this, which is exact for totals up to 7, three levels of splits,
// and weights that add up to 9 or less.
const whole = 420 * 2520 * 2520 * 2520

data Row { path: Text, weight: Int, status: Text, holder: Int, done: Int = 0, total: Int = 1 }
data Wish { client: Int, branch: Text, depth: Int, step: Int }

pub type Model { rows: List<Row> = [], wishes: List<Wish> = [] }

pub fn Model.new() -> Model { Model {} }

pub fn Model.paths(self) -> List<Text> { @rows.map(row => row.path) }

pub fn Model.holder(self, path: Str) -> Int? { @rows.first_where(row => row.path == path)?.holder }

// How far `path` is below `branch`, or none if it isn't in that branch.
fn distance(branch: Str, path: Str) -> Int? {
  if "{path}/".starts_with("{branch}/") { path.count("/") - branch.count("/") } else { none }
}

fn Model.children(self, parent: Row) -> List<Row> {
  @rows.filter(row => distance(parent.path, row.path) == 1)
}

fn Model.progress(self, row: Row) -> Int {
  children = @children(row)
  if children.is_empty() { return whole * row.done / row.total }
  children.sum(child => child.weight * @progress(child)) / children.sum(child => child.weight)
}

fn Model.is_done(self, row: Row) -> Bool {
  children = @children(row)
  if children.is_empty() { row.done == row.total } else { children.all(child => @is_done(child)) }
}

fn Model.status(self, row: Row) -> Text {
  if @is_done(row) { "done" } else { row.status }
}

fn Model.is_held(self, row: Row) -> Bool { @status(row) is "waiting" | "running" }

fn Model.counts(self, parent: Row) -> Text {
  below = @rows.filter(row => row.path.starts_with("{parent.path}/")).map(row => @status(row))
  "failed={below.count(status => status == "failed")} lost={below.count(status => status == "lost")}"
}

fn Model.line(self, row: Row) -> Text {
  shown = @progress(row) * 10_000 / whole
  "task {row.path} {@status(row)} {shown / 100}.{shown / 10 % 10}{shown % 10}% {@counts(row)}"
}

fn number(word: Str) -> Int { word.to_int() else panic("not a number: {word}") }

// Runs a well-formed command, and returns whether it's accepted.
pub fn Model.run(edit self, client: Int, command: Str) -> Bool {
  words = command.words().list()
  path = words[1]
  found = @rows.find_where(row => row.path == path)
  if words[0] is "watch" | "unwatch" {
    was_watched = @wishes.any(wish => wish.client == client and wish.branch == path)
    @wishes.retain(wish => wish.client != client or wish.branch != path)
    [_, _, depth, step] = words else return was_watched
    @wishes.push(Wish { client, branch: path, depth: number(depth), step: number(step) })
    return true
  }

  if words[0] == "start" {
    if found is none {
      @rows.push(Row { path, weight: 1, status: "running", holder: client })
    }

    return found is none
  }

  at = found else return false
  if words[0] == "forget" {
    job = @rows.filter(row => distance(path, row.path) is not none)
    if job.any(row => @is_held(row) and row.holder != client) { return false }
    @rows.retain(row => distance(path, row.path) is none)
    return true
  }

  status = @status(@rows[at])
  is_mine = status == "running" and @rows[at].holder == client
  if words[0] == "take" {
    if not is_mine and status is "running" | "done" { return false }
    @rows[at] = Row { ..@rows[at], status: "running", holder: client }
    return true
  }

  if not is_mine or not @children(@rows[at]).is_empty() { return false }
  match words {
    ["fail", _] => @rows[at].status = "failed"
    ["report", _, done, total] => {
      @rows[at] = Row { ..@rows[at], done: number(done), total: number(total) }
    }
    else => {
      for word in words[2..] {
        (name, weight) = word.cut(':')
        child = "{path}/{name}"
        @rows.push(Row {
          path: child,
          weight: number(weight else ""),
          status: "waiting",
          holder: client,
        })
      }
    }
  }

  true
}

pub fn Model.disconnect(edit self, client: Int) {
  @wishes.retain(wish => wish.client != client)
  for at in 0..@rows.size {
    if @is_held(@rows[at]) and @rows[at].holder == client { @rows[at].status = "lost" }
  }
}

fn Wish.covers(self, row: Row) -> Bool { distance(@branch, row.path) is some(n) and n <= @depth }

// The picture for the watch that was added last.
pub fn Model.picture(self) -> List<Text> {
  wish = @wishes.last() else panic("nothing is watched")
  @rows.filter(row => wish.covers(row)).map(row => @line(row))
}

// The lines that `client` is owed for what has happened since `before`, in no particular order.
pub fn Model.news(self, before: Model, client: Int) -> List<Text> {
  wishes = @wishes.filter(wish => wish.client == client)
  var lines = List<Text>()
  for row in before.rows {
    is_gone = not @rows.any(other => other.path == row.path)
    if is_gone and wishes.any(wish => wish.covers(row)) { lines.push("gone {row.path}") }
  }

  for row in @rows {
    is_owed = wishes.any(wish => {
      if not wish.covers(row) { return false }
      was = before.rows.first_where(other => other.path == row.path) else return true
      step = whole / 100 * wish.step
      before.status(was) != @status(row)
        or before.counts(was) != @counts(row)
        or before.progress(was) / step != @progress(row) / step
    })

    if is_owed { lines.push(@line(row)) }
  }

  lines
}
