// Reads the lines that clients send. Every number's range is checked here.
import ./path { Name, TaskPath }
import ./percent
import ./task { Action, Amount, Child, Children, Units }
import ./watch { Step, Watch }

// The longest line is a split, with 82 bytes for each child.
pub const max_line_size = 128 << 10
const max_reason_size = 256

pub type Command =
  | start(Name)
  | forget(Name)
  | act(TaskPath, Action)
  | watch(Watch)
  | unwatch(TaskPath)
  | ping

pub type Mistake =
  | bad_command
  | bad_arguments
  | bad_path
  | bad_children
  | bad_units
  | bad_depth
  | bad_step
  | too_deep

pub fn parse(line: [u8]) -> Command fails Mistake {
  // A `fail` of a path is read as that, whatever follows.
  claim if line.word_list() is ["fail", word, ..]
      and word.utf8() is some(name)
      and path.parse(name) is some(target) {
    succeeds and result is :act(failed, :give_up(_)) and failed == target
  }

  claim if succeeds and result is :act(_, :give_up(reason)) { is_safe_to_send(reason) }

  // A reason is the only part of a line that needn't be UTF-8.
  if line.words().first() == "fail" { return parse_failure(line.words().list()) }
  text = line.utf8() else fail Mistake.bad_command
  words = text.words().list()
  match words {
    ["start", job] => :start(Name.of(job) else fail Mistake.bad_path)
    ["forget", job] => :forget(Name.of(job) else fail Mistake.bad_path)
    ["take", target] => :act(parse_path(target), :take_on)
    ["skip", target] => :act(parse_path(target), :skip)
    ["report", target, done, total] => {
      :act(parse_path(target), :report(parse_units(done, total) else fail Mistake.bad_units))
    }
    ["split", target, ..] => {
      parent = parse_path(target)
      if parent.size == path.max_levels { fail Mistake.too_deep }
      :act(parent, :split(parse_children(words[2..]) else fail Mistake.bad_children))
    }
    ["watch", target, depth, step] => {
      :watch(Watch {
        branch: parse_path(target),
        depth: parse_count(depth) else fail Mistake.bad_depth,
        step: parse_step(step) else fail Mistake.bad_step,
      })
    }
    ["unwatch", target] => :unwatch(parse_path(target))
    ["ping"] => :ping
    [
      "start" | "forget" | "take" | "skip" | "report" | "split" | "watch" | "unwatch" | "ping",
      ..,
    ] => {
      fail Mistake.bad_arguments
    }
    else => fail Mistake.bad_command
  }
}

fn parse_path(word: Str) -> TaskPath fails Mistake { path.parse(word) else fail Mistake.bad_path }

fn parse_count(word: Str) -> Int? { Int.of(try word.to_u64()) }

fn parse_amount(word: Str) -> Amount? { Amount.of(try parse_count(word)) }

fn parse_step(word: Str) -> Step? { Step.of(try percent.parse(word)) }

fn parse_units(done_word: Str, total_word: Str) -> Units? {
  done = try parse_count(done_word)
  total = try parse_amount(total_word)
  if 0 <= done <= total { Units { done, total } } else { none }
}

// Each word is NAME:WEIGHT.
fn parse_children(words: [Str]) -> Children? {
  var children = List<Child>()
  for word in words {
    (name, weight) = word.cut(':')
    children.push(Child { name: try Name.of(name), weight: try parse_amount(try weight) })
  }

  Children.of(children)
}

fn parse_failure(words: [[u8]]) -> Command fails Mistake {
  [_, target, ..] = words else fail Mistake.bad_arguments
  :act(parse_path(target.utf8() else fail Mistake.bad_command), :give_up(clean_reason(words[2..])))
}

// Watchers are sent the reason, so it mustn't pass for a line of its own or control their terminal.
spec fn is_safe_to_send(reason: Str) -> Bool {
  reason.size <= 256 and every point in utf8_chars(reason) { is_harmless(point) }
}

// It isn't a control character, or Unicode's separator of lines or paragraphs.
spec fn is_harmless(point: Int) -> Bool { point is not 0..=0x1f | 0x7f..=0x9f | 0x2028 | 0x2029 }

fn clean_reason(words: [[u8]]) -> Text {
  claim is_safe_to_send(result)

  printed = words.join(" ")
  var reason = "", at = 0
  while at < printed.size {
    invariant is_safe_to_send(reason)

    (found, size) = printed.decode_char(at) else ('?', 1)
    shown = if found.is_unsafe_to_print() { '?' } else { found }
    if reason.size + shown.utf8_size() > max_reason_size { break }
    reason.push_char(shown)
    at += size
  }

  reason.trim_suffix(" ")
}
