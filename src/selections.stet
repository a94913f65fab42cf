// Picks each watcher's part of one change. A part that isn't a whole branch is a copy, so this
// bounds the memory that those take, however many watchers there are.
import ./change { Change, Entry }
import ./outbox { Message }
import ./path
import ./watch { Watch }

const max_copied_lines = 20_000
const max_copied_watches = 1_000

pub type Selections {
  whole: Frozen<Change>,
  made: Map<List<Watch>, Message?> = Map(),
  copied_lines: Int = 0,
  copied_watches: Int = 0,  // How many are in the keys of `made`.
}
  // What's kept for a list of watches is right for that list.
  claim every key, news in @made { is_right(news, @whole, key) }

spec fn owed_from(whole: Frozen<Change>, watches: [Watch]) -> [Entry] {
  watch.owed(change.entries(whole.value, [whole.name]), watches)
}

// The message tells just what the watches are owed, and has the right count of lines.
spec fn is_right(news: Message?, whole: Frozen<Change>, watches: [Watch]) -> Bool {
  owed = owed_from(whole, watches)
  match news {
    none => owed.size == 0
    some(:news(part)) => change.entries(part.value, [part.name]) == owed and part.lines == owed.size
    some(:news_within(source, asked, lines)) =>
      owed_from(source, asked.value) == owed and lines == owed.size > 0
    some(:picture(_, _)) => false
  }
}

pub fn Selections.new(whole: Frozen<Change>) -> Selections { Selections { whole } }

// Returns none if the watches want nothing.
pub fn Selections.news_for(edit self, watches: Frozen<List<Watch>>) -> Message? {
  claim is_right(result, @whole, watches.value) and @whole == old @whole

  // Only a report or a split moves a percentage, and neither leaves much to copy.
  if @whole.has_mere_progress or @whole.lines <= path.max_levels {
    return :news(try watch.select(@whole, watches.value))
  }

  // So steps make no difference here, and nor do the watches on other jobs.
  on_job = watches.value.filter(other => other.branch[0] == @whole.name)
  key = on_job.map(other => Watch { ..other, step: 1 })
  proof watch.only_branches_matter(@whole.value, watches.value, key)
  if @made.get(key) is some(news) { return news }
  news = @select(watches)
  if @copied_watches + key.size > max_copied_watches {
    @made = Map()
    @copied_watches = 0
  }

  @copied_watches += key.size
  @made[key] = news
  news
}

fn Selections.select(edit self, watches: Frozen<List<Watch>>) -> Message? {
  part = try watch.select(@whole, watches.value)
  if part.lines == @whole.lines { return :news(part) }  // That's the whole change, and not a copy.
  if @copied_lines >= max_copied_lines { return :news_within(@whole, watches, part.lines) }
  @copied_lines += part.lines
  :news(part)
}
