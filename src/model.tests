// A slow, plain broker, written from SPEC.md, README.md and NOTES.md. It shares no code with the
// real one. It keeps a flat list of tasks, and works everything out again from the leaves each
// time.
import big { Integer }

data Row {
  path: Text,
  weight: Int,
  status: Text,
  holder: Int,
  reason: Text = "",
  done: Int = 0,
  total: Int = 1,
  is_skipped: Bool = false,
}

// A step or a percentage is in hundredths of a percent.
data Wish { client: Int, branch: Text, depth: Int, step: Int }
pub data Sight { path: Text, status: Text, percent: Int, counts: Text, remark: Text }

pub type Model { rows: List<Row> = [], wishes: List<Wish> = [] }

pub fn Model.new() -> Model { Model {} }

pub fn Model.paths(self) -> List<Text> { @rows.map(row => row.path) }

pub fn Model.holder(self, path: Str) -> Int? { @rows.first_where(row => row.path == path)?.holder }

// How far `path` is below `branch`, or none if it isn't in that branch.
fn distance(branch: Str, path: Str) -> Int? {
  rest = try path.strip_prefix(branch)
  if rest.is_empty() or rest.starts_with("/") { rest.count("/") } else { none }
}

fn Model.children(self, parent: Row) -> List<Row> {
  @rows.filter(row => distance(parent.path, row.path) == 1)
}

// Returns a numerator and a denominator, which are never reduced.
fn Model.progress(self, row: Row) -> (Integer, Integer) {
  children = @children(row)
  if children.is_empty() {
    return (Integer.from_int(row.done), Integer.from_int(row.total))
  }

  var top = Integer.from_int(0), bottom = Integer.from_int(1)
  for child in children {
    (child_top, child_bottom) = @progress(child)
    top = top.mul(child_bottom).add(child_top.mul(bottom).mul_int(child.weight))
    bottom = bottom.mul(child_bottom)
  }

  (top, bottom.mul_int(children.sum(child => child.weight)))
}

fn Model.is_done(self, row: Row) -> Bool {
  children = @children(row)
  if children.is_empty() { row.done == row.total } else { children.all(child => @is_done(child)) }
}

fn Model.status(self, row: Row) -> Text {
  if @is_done(row) { "done" } else { row.status }
}

fn Model.is_held(self, row: Row) -> Bool { @status(row) is "waiting" | "running" }

// Returns what a watcher would see of every task.
pub fn Model.sights(self) -> List<Sight> {
  statuses = @rows.map(row => (row.path, @status(row)))
  @rows.map(row => {
    below = statuses.filter(((path, _)) => distance(row.path, path) is some(n) and n > 0)
    failed = below.count(((_, status)) => status == "failed")
    lost = below.count(((_, status)) => status == "lost")
    (top, bottom) = @progress(row)
    percent = top.mul_int(10_000).div_rem_floor(bottom)?.quotient.to_int() else panic("no percent")
    counts = "failed={failed} lost={lost}"
    remark = (if row.is_skipped { " skipped" } else { "" })
      + if row.reason.is_empty() { "" } else { " {row.reason}" }
    Sight { path: row.path, status: @status(row), percent, counts, remark }
  })
}

fn Sight.line(self) -> Text {
  shown = "{@percent / 100}.{@percent / 10 % 10}{@percent % 10}%"
  "task {@path} {@status} {shown} {@counts}{@remark}"
}

type Refused { word: Text }

fn insist(holds: Bool, word: Str) {
  if not holds { fail Refused { word } }
}

fn number(word: Str, low: Int, high: Int, error: Str) -> Int {
  insist(word.bytes.all(byte => byte.is_digit()), error)
  value = word.to_int() else fail Refused { word: error }
  insist(low <= value <= high, error)
  value
}

fn amount(word: Str, error: Str) -> Int { number(word, 1, 1_000_000_000_000_000, error) }

fn hundredths(word: Str) -> Int {
  (units, after_point) = word.cut('.')
  places = after_point else ""
  insist(places.size <= 2, "bad_step")
  number("{units}{places.pad_end(2, '0')}", 1, 10_000, "bad_step")
}

fn is_name(word: Str) -> Bool {
  1 <= word.size <= 64
    and word.bytes.all(byte => byte.is_letter() or byte.is_digit() or "._-".has(byte))
}

// Puts a ? for each character that's unsafe, and for each byte that isn't part of a character.
fn printable(word: [u8]) -> Text {
  var text = "", at = 0
  while at < word.size {
    found = [1, 2, 3, 4].first_where(size => word.slice(at, at + size)?.utf8() is not none)
    size = found else 1
    character = word[at..at + size].utf8() else "?"
    text += if character.chars.any(c => c.is_unsafe_to_print()) { "?" } else { character }
    at += size
  }

  text
}

// Runs a command, which is UTF-8 apart from any reason, and returns its reply.
pub fn Model.run(edit self, client: Int, command: [u8]) -> Text {
  words = command.words().map(word => printable(word))
  @obey(client, words.map(word => word[..])) catch e { return "error {e.word}" }
  "ok"
}

fn Model.obey(edit self, client: Int, words: [Str]) {
  verb = words[0]
  has_its_arguments = match verb {
    "ping" => words.size == 1
    "start" | "forget" | "take" | "skip" | "unwatch" => words.size == 2
    "report" | "watch" => words.size == 4
    else => words.size >= 2
  }

  insist(has_its_arguments, "bad_arguments")
  path = words.get(1) else return
  most_names = if verb is "start" | "forget" { 1 } else { 16 }
  insist(path.count("/") < most_names and path.split('/').all(name => is_name(name)), "bad_path")
  match verb {
    "start" => @start(client, path)
    "forget" => @forget(client, path)
    "take" => @take_on(client, path)
    "skip" => @skip(path)
    "split" => @split(client, path, words[2..])
    "report" => @report(client, path, words[2], words[3])
    "fail" => @give_up(client, path, words[2..])
    "watch" => @watch(client, path, words[2], words[3])
    else => insist(@unwatch(client, path), "not_watching")
  }
}

fn Model.start(edit self, client: Int, path: Str) {
  insist(not @paths().has(path), "job_exists")
  @rows.push(Row { path, weight: 1, status: "running", holder: client })
}

fn Model.branch(self, path: Str) -> List<Row> {
  @rows.filter(row => distance(path, row.path) is not none)
}

fn Model.forget(edit self, client: Int, path: Str) {
  insist(@paths().has(path), "no_such_task")
  insist(@branch(path).all(row => not @is_held(row) or row.holder == client), "job_in_use")
  @rows.retain(row => distance(path, row.path) is none)
}

// Forgets every job that nobody holds any part of.
pub fn Model.expire(edit self) {
  for job in @paths().filter(path => not path.has('/')) {
    if @branch(job).any(row => @is_held(row)) { continue }
    @rows.retain(row => distance(job, row.path) is none)
  }
}

fn Model.find_unfinished(self, path: Str) -> Int {
  at = @rows.find_where(row => row.path == path) else fail Refused { word: "no_such_task" }
  insist(not @is_done(@rows[at]), "already_done")
  at
}

fn Model.find_own_leaf(self, client: Int, path: Str) -> Int {
  at = @find_unfinished(path)
  insist(@rows[at].status == "running" and @rows[at].holder == client, "not_yours")
  insist(@children(@rows[at]).is_empty(), "already_split")
  at
}

fn Model.take_on(edit self, client: Int, path: Str) {
  at = @find_unfinished(path)
  insist(@rows[at].status != "running" or @rows[at].holder == client, "taken")
  @rows[at] = Row { ..@rows[at], status: "running", holder: client, reason: "" }
}

fn Model.skip(edit self, path: Str) {
  at = @find_unfinished(path)
  insist(@rows[at].status is "waiting" | "failed" | "lost", "taken")
  insist(@children(@rows[at]).is_empty(), "already_split")
  @rows[at] = Row { ..@rows[at], done: 1, total: 1, is_skipped: true }
}

fn Model.split(edit self, client: Int, path: Str, words: [Str]) {
  insist(path.count("/") < 15, "too_deep")
  insist(1 <= words.size <= 1000, "bad_children")
  var children = List<Row>()
  for word in words {
    (name, weight_word) = word.cut(':')
    insist(is_name(name), "bad_children")
    weight = amount(weight_word else "", "bad_children")
    children.push(Row { path: "{path}/{name}", weight, status: "waiting", holder: client })
  }

  _ = @find_own_leaf(client, path)
  insist(children.all(a => children.count(b => a.path == b.path) == 1), "duplicate_name")
  @rows.append(children)
}

fn Model.report(edit self, client: Int, path: Str, done_word: Str, total_word: Str) {
  total = amount(total_word, "bad_units")
  done = number(done_word, 0, total, "bad_units")
  at = @find_own_leaf(client, path)
  @rows[at] = Row { ..@rows[at], done, total }
}

fn Model.give_up(edit self, client: Int, path: Str, words: [Str]) {
  var reason = words.join(" ")
  while reason.size > 256 { _ = reason.pop() }

  if reason.ends_with(" ") { _ = reason.pop() }
  at = @find_own_leaf(client, path)
  @rows[at] = Row { ..@rows[at], status: "failed", reason }
}

fn Model.watch(edit self, client: Int, branch: Str, depth_word: Str, step_word: Str) {
  depth = number(depth_word, 0, Int.max_value(), "bad_depth")
  step = hundredths(step_word)
  _ = @unwatch(client, branch)
  @wishes.push(Wish { client, branch, depth, step })
}

fn Model.unwatch(edit self, client: Int, branch: Str) -> Bool {
  count = @wishes.size
  @wishes.retain(wish => wish.client != client or wish.branch != branch)
  @wishes.size < count
}

pub fn Model.disconnect(edit self, client: Int) {
  @wishes.retain(wish => wish.client != client)
  for at in 0..@rows.size {
    if @is_held(@rows[at]) and @rows[at].holder == client { @rows[at].status = "lost" }
  }
}

fn Wish.covers(self, path: Str) -> Bool { distance(@branch, path) is some(n) and n <= @depth }

// The picture for the watch that was added last.
pub fn Model.picture(self) -> List<Text> {
  wish = @wishes.last() else panic("nothing is watched")
  @sights().filter(sight => wish.covers(sight.path)).map(sight => sight.line())
}

// The lines that `client` is owed for what differs between two sets of sights, in no particular
// order.
pub fn Model.news(self, before: [Sight], after: [Sight], client: Int) -> List<Text> {
  wishes = @wishes.filter(wish => wish.client == client)
  var lines = List<Text>()
  for was in before {
    is_gone = not after.any(now => now.path == was.path)
    if is_gone and wishes.any(wish => wish.covers(was.path)) { lines.push("gone {was.path}") }
  }

  for now in after {
    is_owed = wishes.any(wish => {
      if not wish.covers(now.path) { return false }
      was = before.first_where(other => other.path == now.path) else return true
      was.status != now.status
        or was.counts != now.counts
        or was.percent / wish.step != now.percent / wish.step
    })

    if is_owed { lines.push(now.line()) }
  }

  lines
}
