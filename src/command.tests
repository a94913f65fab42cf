test "a worker's commands are read" {
  expect parse("start job") == :start("job")
  expect parse(" take  job/a ") == :act(["job", "a"], :take_on)
  expect parse("skip job/a") == :act(["job", "a"], :skip)
  expect parse("report job 0 1000000000000000")
    == :act(["job"], :report(Units { done: 0, total: 1_000_000_000_000_000 }))
  expect parse("split job a:1 b:30")
    == :act(["job"], :split([Child { name: "a", weight: 1 }, Child { name: "b", weight: 30 }]))
}

test "units have to be in range" {
  units =
    each("0 0", "3 2", "-1 2", "+1 2", "1.5 2", "1 1000000000000001", "1 18446744073709551615")
  expect parse("report job {units}") fails :bad_units
}

test "a split needs from 1 to 1,000 children, each with a weight" {
  children = each("", "a", "a:", ":1", "a:0", "a:-1", "a/b:1", "a:1:1", "a:1 ".repeat(1001))
  expect parse("split job {children}") fails :bad_children
}

test "a task on the lowest level can't be split" {
  expect parse("split job{"/a".repeat(14)} a:1") is :act(_, _)
  expect parse("split job{"/a".repeat(15)} a:1") fails :too_deep
}

test "a reason is optional, and is made short and printable" {
  (sent, kept) = each(
    ("", ""),
    (" café\rclosed ", "café closed"),
    ("x".repeat(256), "x".repeat(256)),
    ("x".repeat(257), "x".repeat(256)),
    ("a\0b", "a?b"),
    ("\x1b[2J", "?[2J"),
    ("a\u{2028}b", "a?b"),
    ("a\x0b\x0c\x7f\u{85}\u{202e}\u{fffd}", "a? ???\u{fffd}"),
    // It's cut last, so what the other steps remove takes no room.
    ("a{" ".repeat(300)}b", "a b"),
    ("\u{2028}".repeat(300), "?".repeat(256)),
    ("{"x".repeat(253)}\u{1f600}y", "x".repeat(253)),
  )
  expect parse("fail job {sent}") == :act(["job"], :give_up(kept))
}

test "each byte of a reason that isn't part of a character becomes a ?" {
  // These are a surrogate, an overlong /, a code point that's too high and a character cut short.
  broken: List<u8> = each([0xed, 0xa0, 0x80], [0xc0, 0xaf], [0xf4, 0x90, 0x80, 0x80], [0xf0, 0x9f])
  marks = "?".repeat(broken.size)
  expect parse(concat([" fail\tjob ", broken, "é", broken]))
    == :act(["job"], :give_up("{marks}é{marks}"))
}

test "nothing but a reason may have bytes that aren't UTF-8" {
  before = each("", "fail", "fail ", "fail job", "ping ", "take job ", "report job 1 1 ")
  expect parse(concat([before, [0xe9], " oops"])) fails :bad_command
  expect parse(concat(["fail a//b ", [0xe9]])) fails :bad_path
}

test "a fail is read whatever its reason, and what's kept is safe to send" (output: List<u8>) {
  padding = "x".repeat(each(0, 250))
  :act(["job"], :give_up(reason)) =
    parse(concat(["fail job ", padding, output])) else panic("that isn't a failure of the job")
  expect reason.size <= 256 and reason.starts_with(padding) and reason == reason.trim()
  expect not reason.chars.any(c => c.is_unsafe_to_print())
}

test "a step is from 0.01 to 100 percent" {
  expect parse("watch job/a 2 0.01") == :watch(Watch { branch: ["job", "a"], depth: 2, step: 1 })
  expect parse("watch job 0 2.5") == :watch(Watch { branch: ["job"], depth: 0, step: 250 })
  expect parse("watch job 0 100") == :watch(Watch { branch: ["job"], depth: 0, step: 10_000 })
  expect parse("watch job 0 {each("0", "0.015", "100.01", "-1", "5%", "nan")}") fails :bad_step
  expect parse("watch job {each("-1", "all", "9".repeat(30))} 1") fails :bad_depth
}

test "other mistakes are told apart" {
  expect parse(each("start a/b", "take a//b")) fails :bad_path
  expect parse(each("start", "take a b", "report a 1", "split", "fail")) fails :bad_arguments
  expect parse(each("", "START a", "GET / HTTP/1.1")) fails :bad_command
}

test "no line causes a panic" (verb: Int, rest: List<u8>) {
  verbs = ["", "start ", "take ", "skip ", "report a ", "split a ", "fail a ", "watch a 1 "]
  _ = parse(concat([verbs[verb.floor_mod(verbs.size)].bytes, rest])) catch _ { return }
}
