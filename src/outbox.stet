// What one watcher has yet to be sent. A message stays here until its last line has been taken, so
// a connection that's waiting to write holds only one chunk of text. That keeps the count of lines
// exact, and lets the broker free a whole backlog at any time.
part unwritten

import shared_state { Queue, Visitor }
import ./change { Change, Notice, View, notices, notices_below, notice_if_different }
import ./path { Name }
import ./task { Task }
import ./watch { Watch, owed }

// Messages share their trees with the broker and with other watchers, and become text only as
// they're sent.
pub type Message =
  | picture(Watch, Frozen<Task>)
  | news(Frozen<Change>)
  // The part of a change that the watches want. It's picked out as it's sent, so there's no copy.
  | news_within(Frozen<Change>, Frozen<List<Watch>>, lines: Int)

// How many lines of news it has.
fn Message.lines(self) -> Int {
  match self {
    :picture(_, _) => 0
    :news(news) => news.lines
    :news_within(_, _, lines) => lines
  }
}

// How many tasks it keeps alive besides those.
fn Message.pinned(self) -> Int {
  match self {
    :picture(_, branch) => branch.below.tasks + 1
    :news(_) => 0
    :news_within(whole, _, lines) => whole.lines - lines
  }
}

// Why a watcher was cut off.
pub type Goodbye = too_slow | full

pub type Outbox {
  messages: Queue<Message> = Queue(),
  place: List<Int> = [],        // Where to go on in the first message. See Pen.
  pub readonly lines: Int = 0,  // How many lines of news are waiting.
  pinned: Int = 0,              // How many other tasks the messages keep alive.
  pub readonly goodbye: Goodbye? = none,
}

// Whole lines, and how many messages they finish. If `is_last` is set, the connection has to end.
pub data Chunk { text: Text = "", finished: Int = 0, is_last: Bool = false }

pub fn Outbox.new() -> Outbox { Outbox {} }

// An outbox that has only a goodbye to give.
pub fn Outbox.cut_off(goodbye: Goodbye) -> Outbox { Outbox { goodbye } }

pub fn Outbox.visit_tables(edit self, edit visitor: Visitor) { @messages.visit(edit visitor) }

pub fn Outbox.message_count(self) -> Int {
  if @goodbye is not none { 1 } else { @messages.size() }
}

// A measure of the memory that the messages may be keeping alive.
pub fn Outbox.burden(self) -> Int { @lines + @pinned }

pub fn Outbox.add(edit self, take message: Message) {
  // Every task that a message holds on to is counted, whether or not it will be sent.
  claim match old message {
    :picture(_, tree) => @burden() > old @burden() + tree.below.tasks
    :news(news) | :news_within(news, _, _) => @burden() >= old @burden() + news.lines
  }

  @lines += message.lines()
  @pinned += message.pinned()
  @messages.push_back(message)
}

// Takes lines from the first `count` messages, until it has at least `size` bytes of them.
pub fn Outbox.take_chunk(edit self, count: Int, size: Int) -> Chunk {
  // It goes on from where the last chunk stopped, and drops no message that it hasn't finished.
  claim if old @goodbye is none and (old @messages).first() is some(message) {
    unsent = text_of(message.notices_from(old @place))
    if result.finished == 0 {
      result.text.bytes + text_of(message.notices_from(@place)) == unsent
        and identical(@messages, old @messages)
        and (count <= 0 or result.text.size >= size)
    } else {
      unsent.is_prefix_of(result.text.bytes)
    }
  }

  if @goodbye is some(why) { return Chunk { text: "bye {why.name}\n", is_last: true } }
  var pen = Pen { size, place: replace(edit @place, []) }, finished = 0
  while finished < count and @messages.first() is some(message) {
    invariant if finished == 0 {
      pen.text.size == 0 and pen.place == old @place and identical(@messages, old @messages)
    }

    invariant if finished > 0 and (old @messages).first() is some(first) {
      text_of(first.notices_from(old @place)).is_prefix_of(pen.text.bytes)
    }

    if not pen.write(message) { break }
    @pinned -= message.pinned()
    _ = @messages.pop_front()
    finished += 1
  }

  @lines -= pen.news_lines
  @place = take pen.place
  Chunk { text: take pen.text, finished }
}

// Writes a message a part at a time. Each method that walks a tree returns false if it ran out of
// room, and `place` then says which child it had reached at each level.
type Pen {
  size: Int,
  place: List<Int>,
  names: List<Name> = [],  // The path of the task that it's at.
  text: Text = "",
  news_lines: Int = 0,
}

fn Pen.write(edit self, message: Message) -> Bool {
  // What it writes and what it leaves for next time are just what was left of the message.
  claim (if result { @page() } else { @with_rest_of(message) }) == (old self).with_rest_of(message)
  claim if result { @place.size == 0 } else { @text.size >= @size }
  claim (old @text).bytes.is_prefix_of(@text.bytes)

  match message {
    :picture(asked, branch) => {
      @names = copy asked.branch
      @draw(branch.value, asked.depth, 0)
    }
    :news(news) => {
      @names = [news.name]
      @tell(news.value, 0)
    }
    :news_within(whole, watches, _) => {
      @names = [whole.name]
      @tell_wanted(whole.value, watches.value, 0)
    }
  }
}

// A picture lists a parent before its children.
fn Pen.draw(edit self, branch: Task, depth: Int, level: Int) -> Bool {
  proved require 0 <= level <= @place.size
  spec goal =
    (old self).with_picture(picture_from(branch, old @names, depth - level, (old @place)[level..]))
  claim if result { @page() == goal }
  claim result
    or @with_picture(picture_from(branch, old @names, depth - level, @place[level..])) == goal
  claim @has_walked(old self, level, result)

  proof picture_from_child(branch, @names, depth - level, 0)
  if @place.size == level {
    if not @add_line(change.view(branch)) { return false }
    @place.push(0)
  }

  while level < depth and branch.children.get(@place[level]) is some(child) {
    invariant @is_among_children(old self, level)
    invariant @with_picture(picture_from(branch, @names, depth - level, @place[level..])) == goal

    proof picture_from_child(branch, @names, depth - level, @place[level] + 1)
    @names.push(child.name)
    if not @draw(child.value, depth, level + 1) { return false }
    @leave_child(level)
  }

  @place.truncate(level)
  true
}

// News lists children first, so that a parent is never shown as complete ahead of them.
fn Pen.tell(edit self, news: Change, level: Int) -> Bool {
  proved require 0 <= level <= @place.size
  spec goal = (old self).with_news(news_from(news, old @names, (old @place)[level..]))
  claim if result { @page() == goal }
  claim result or @with_news(news_from(news, old @names, @place[level..])) == goal
  claim @has_walked(old self, level, result)

  proof news_from_child(news, @names, 0)
  if @place.size == level { @place.push(0) }
  while news.children.get(@place[level]) is some(child) {
    invariant @is_among_children(old self, level)
    invariant @with_news(news_from(news, @names, @place[level..])) == goal

    proof news_from_child(news, @names, @place[level] + 1)
    @names.push(child.name)
    if not @tell(child.value, level + 1) { return false }
    @leave_child(level)
  }

  if news.before != news.after and not @add_news(news.after) { return false }
  @place.truncate(level)
  true
}

// Writes just the lines that the watches are owed, as `tell` would for the part that `select`
// picks.
fn Pen.tell_wanted(edit self, news: Change, watches: [Watch], level: Int) -> Bool {
  proved require 0 <= level <= @place.size
  spec goal =
    (old self).with_news(owed(news_from(news, old @names, (old @place)[level..]), watches))
  claim if result { @page() == goal }
  claim result or @with_news(owed(news_from(news, old @names, @place[level..]), watches)) == goal
  claim @has_walked(old self, level, result)

  proof news_from_child(news, @names, 0)
  if @place.size == level { @place.push(0) }
  deeper = watches.filter(asked => asked.reaches(@names, 1))
  while not deeper.is_empty() and news.children.get(@place[level]) is some(child) {
    invariant @is_among_children(old self, level)
    invariant @with_news(owed(news_from(news, @names, @place[level..]), watches)) == goal

    spec at = @place[level]
    proof owed_from_child(news, @names, @place, level, watches, deeper)
    @names.push(child.name)
    if not @tell_wanted(child.value, deeper, level + 1) {
      prove @place[level] == at
      proof owed_from_child(news, old @names, @place, level, watches, deeper)
      return false
    }

    @leave_child(level)
  }

  proof only_the_top_is_left(news, @names, @place[level..], watches)
  is_wanted = watches.any(asked => asked.wants(@names, news.before, news.after))
  prove owed(notice_if_different(@names, news.before, news.after), watches)
    == if is_wanted {
      [Notice { names: @names, before: news.before, after: news.after }]
    } else {
      []
    }

  if is_wanted and not @add_news(news.after) { return false }
  @place.truncate(level)
  true
}

fn Pen.leave_child(edit self, level: Int) {
  @names.truncate(@names.size - 1)
  @place[level] += 1
}

fn Pen.add_line(edit self, shown: View?) -> Bool {
  claim @text.bytes == (old @text).bytes + if result { line_of(@names, shown) } else { [] }

  if @text.size >= @size { return false }
  @text.add(change.line(@names, shown))
  true
}

fn Pen.add_news(edit self, shown: View?) -> Bool {
  if not @add_line(shown) { return false }
  @news_lines += 1
  true
}
