// What's left to write of a message, once a Pen has reached some place in it. None of this is run.
part of outbox

spec fn text_of(notices: [Notice]) -> [u8] {
  notices.flat_map(notice => line_of(notice.names, notice.after))
}

// Code can't be given a list that's longer than any it could hold.
spec fn line_of(names: [Name], shown: View?) -> [u8] {
  opaque
  if names.size <= Size.max_items() { change.line(names, shown).bytes } else { [] }
}

// What a pen has written, and how many of those lines were news.
spec data Page { text: [u8], news_lines: Int }

// What the pen would hold if it went on to write these lines of news.
spec fn Pen.with_news(self, more: [Notice]) -> Page {
  Page { text: @text.bytes + text_of(more), news_lines: @news_lines + more.size }
}

// The same for lines of a picture, which aren't counted.
spec fn Pen.with_picture(self, more: [Notice]) -> Page {
  Page { text: @text.bytes + text_of(more), news_lines: @news_lines }
}

spec fn Pen.page(self) -> Page { Page { text: @text.bytes, news_lines: @news_lines } }

spec fn Pen.with_rest_of(self, message: Message) -> Page {
  rest = message.notices_from(@place)
  if message is :picture(_, _) { @with_picture(rest) } else { @with_news(rest) }
}

// A walk at `level` leaves the place above it alone. It either finishes and comes back to where it
// began, or stops because the chunk is full.
spec fn Pen.has_walked(self, before: Pen, level: Int, is_finished: Bool) -> Bool {
  if not (0 <= level <= @place.size and level <= before.place.size) { return false }
  @size == before.size
    and @place[..level] == before.place[..level]
    and if is_finished {
      @place.size == level and @names == before.names
    } else {
      @text.size >= @size
    }
}

// A walk at `level` is about to go into a child, or has been into them all.
spec fn Pen.is_among_children(self, before: Pen, level: Int) -> Bool {
  0 <= level < @place.size
    and level <= before.place.size
    and @place[..level] == before.place[..level]
    and @names == before.names
    and @size == before.size
}

// A message's lines from `place` on. An empty place is its start.
pub spec fn Message.notices_from(self, place: [Int]) -> [Notice] {
  match self {
    :picture(asked, branch) => picture_from(branch.value, asked.branch, asked.depth, place)
    :news(news) => news_from(news.value, [news.name], place)
    :news_within(whole, watches, _) =>
      owed(news_from(whole.value, [whole.name], place), watches.value)
  }
}

// Every task of a branch down to `depth`, parents first.
spec fn picture_of(branch: Task, names: [Name], depth: Int) -> [Notice] {
  own = [Notice { names, before: none, after: change.view(branch) }]
  if depth <= 0 { return own }
  own + branch.children.flat_map(child => picture_of(child.value, names + [child.name], depth - 1))
}

spec fn pictures_of(children: [Frozen<Task>], names: [Name], depth: Int) -> [Notice] {
  children.flat_map(child => picture_of(child.value, names + [child.name], depth - 1))
}

spec fn picture_from(branch: Task, names: [Name], depth: Int, place: [Int]) -> [Notice] {
  decreases place.size

  if place.size == 0 { return picture_of(branch, names, depth) }
  if depth <= 0 { return [] }
  child = branch.children.get(place[0]) else return []
  picture_from(child.value, names + [child.name], depth - 1, place[1..])
    + pictures_of(branch.children[place[0] + 1..], names, depth)
}

proof fn picture_from_child(branch: Task, names: [Name], depth: Int, at: Int) {
  require 0 <= at <= branch.children.size
  claim if depth > 0 {
    picture_from(branch, names, depth, [at]) == pictures_of(branch.children[at..], names, depth)
  }
}

// The change's notices from `place` on.
spec fn news_from(news: Change, names: [Name], place: [Int]) -> [Notice] {
  decreases place.size

  if place.size == 0 { return notices(news, names) }
  own = notice_if_different(names, news.before, news.after)
  child = news.children.get(place[0]) else return own
  news_from(child.value, names + [child.name], place[1..])
    + notices_below(news.children[place[0] + 1..], names)
    + own
}

proof fn news_from_child(news: Change, names: [Name], at: Int) {
  require 0 <= at <= news.children.size
  claim news_from(news, names, [at])
    == notices_below(news.children[at..], names)
      + notice_if_different(names, news.before, news.after)
}

proof fn news_stays_in_branch(news: Change, names: [Name], place: [Int]) {
  decreases place.size
  claim every notice in news_from(news, names, place) { names.is_prefix_of(notice.names) }

  change.notices_fit(news, names)
  if place.size > 0 and news.children.get(place[0]) is some(child) {
    news_stays_in_branch(child.value, names + [child.name], place[1..])
  }
}

proof fn deeper_watches_decide(
  child: Change,
  names: [Name],
  place: [Int],
  watches: [Watch],
  deeper: [Watch],
) {
  require deeper == watches.filter(asked => asked.reaches(names, 1))

  spec left = news_from(child, names + [child.name], place)
  claim owed(left, watches) == owed(left, deeper)

  news_stays_in_branch(child, names + [child.name], place)
  watch.only_deeper_watches_matter(left, names, watches, deeper)
}

// What's owed from inside a child is the rest of that child, and then all that comes after it.
proof fn owed_from_child(
  news: Change,
  names: [Name],
  place: [Int],
  level: Int,
  watches: [Watch],
  deeper: [Watch],
) {
  require 0 <= level < place.size, 0 <= place[level] < news.children.size
  require deeper == watches.filter(asked => asked.reaches(names, 1))

  spec child = news.children[place[level]].value
  spec whole = owed(news_from(news, names, place[level..]), watches)
  spec within = owed(news_from(child, names + [child.name], place[level + 1..]), deeper)
  spec later = owed(news_from(news, names, [place[level] + 1]), watches)
  claim text_of(whole) == text_of(within) + text_of(later)
    and whole.size == within.size + later.size

  news_from_child(news, names, place[level] + 1)
  deeper_watches_decide(child, names, place[level + 1..], watches, deeper)
  prove whole == within + later
}

// The children are finished, or no watch goes down to them.
proof fn only_the_top_is_left(news: Change, names: [Name], place: [Int], watches: [Watch]) {
  require place.size > 0
  require news.children.get(place[0]) is none
    or watches.filter(asked => asked.reaches(names, 1)).size == 0
  claim owed(news_from(news, names, place), watches)
    == owed(notice_if_different(names, news.before, news.after), watches)

  if news.children.get(place[0]) is some(child) {
    deeper = watches.filter(asked => asked.reaches(names, 1))
    deeper_watches_decide(child.value, names, place[1..], watches, deeper)
    change.notices_fit(news, names)
    watch.only_deeper_watches_matter(
      notices_below(news.children[place[0] + 1..], names),
      names,
      watches,
      deeper,
    )
  }
}
