// Picks each watcher's part of one change. A part that isn't a whole branch is a copy, so this
// bounds the memory that those take, however many watchers there are.
import ./change { Change, Notice }
import ./outbox { Message }
import ./path
import ./watch { Watch }

const max_copied_lines = 20_000
const max_copied_watches = 4  // For each watcher.
const max_remembered = 64

pub type Selections {
  whole: Frozen<Change>,
  made: Map<Frozen<List<Watch>>, Message?> = Map(),
  copied_lines: Int = 0,
}
  // What's kept for a list of watches is right for that list.
  claim every key, news in @made { is_right(news, @whole, key.value) }

spec fn owed_from(whole: Frozen<Change>, watches: [Watch]) -> [Notice] {
  watch.owed(change.notices(whole.value, [whole.name]), watches)
}

// The message tells just what the watches are owed, and has the right count of lines.
spec fn is_right(news: Message?, whole: Frozen<Change>, watches: [Watch]) -> Bool {
  owed = owed_from(whole, watches)
  match news {
    none => owed.size == 0
    some(:news(part)) => change.notices(part.value, [part.name]) == owed and part.lines == owed.size
    some(:news_within(source, asked, lines)) =>
      owed_from(source, asked.value) == owed and lines == owed.size > 0
    some(:picture(_, _)) => false
  }
}

pub fn Selections.new(whole: Frozen<Change>) -> Selections { Selections { whole } }

// Returns none if the watches want nothing.
pub fn Selections.news_for(edit self, watches: Frozen<List<Watch>>) -> Message? {
  claim is_right(result, @whole, watches.value) and @whole == old @whole

  // Those are the lines that its outbox goes on to write.
  claim if result is some(news) { news.notices_from([]) == owed_from(@whole, watches.value) }

  // Only a report, a skip or a split moves a percentage, and none leaves much to copy.
  if @whole.has_mere_progress or @whole.lines <= path.max_levels {
    return :news(try watch.select(@whole, watches.value))
  }

  key = @key_for(watches)
  if @made.get(key) is some(news) { return news }
  news = @select(watches)
  if @made.size >= max_remembered { @made = Map() }
  @made[key] = news
  news
}

// Steps make no difference to such a change, and nor do the watches on other jobs. More watchers
// can share a part if those are left out, but a long list would take too much memory to copy.
fn Selections.key_for(self, watches: Frozen<List<Watch>>) -> Frozen<List<Watch>> {
  proved require not @whole.has_mere_progress
  claim owed_from(@whole, result.value) == owed_from(@whole, watches.value)

  if watches.value.count(other => other.branch[0] == @whole.name) > max_copied_watches {
    return watches
  }

  on_job = watches.value.filter(other => other.branch[0] == @whole.name)
  key = on_job.map(other => Watch { ..other, step: 1 })
  proof watch.only_branches_matter(@whole.value, watches.value, key)
  Frozen.of(key)
}

fn Selections.select(edit self, watches: Frozen<List<Watch>>) -> Message? {
  part = try watch.select(@whole, watches.value)
  if part.lines == @whole.lines { return :news(part) }  // That's the whole change, and not a copy.
  if @copied_lines >= max_copied_lines { return :news_within(@whole, watches, part.lines) }
  @copied_lines += part.lines
  :news(part)
}
