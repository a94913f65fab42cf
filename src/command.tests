test "a worker's commands are read" {
  expect parse("start job") == :start("job")
  expect parse(" take  job/a ") == :act(["job", "a"], :take_on)
  expect parse("report job 0 1000000000000000")
    == :act(["job"], :report(Units { done: 0, total: 1_000_000_000_000_000 }))
  expect parse("split job a:1 b:30")
    == :act(["job"], :split([Child { name: "a", weight: 1 }, Child { name: "b", weight: 30 }]))
}

test "units have to be in range" {
  units =
    each("0 0", "3 2", "-1 2", "+1 2", "1.5 2", "1 1000000000000001", "1 18446744073709551615")
  expect parse("report job {units}") fails :bad_units
}

test "a split needs from 1 to 1,000 children, each with a weight" {
  children = each("", "a", "a:", ":1", "a:0", "a:-1", "a/b:1", "a:1:1", "a:1 ".repeat(1001))
  expect parse("split job {children}") fails :bad_children
}

test "a task on the lowest level can't be split" {
  expect parse("split job{"/a".repeat(14)} a:1") is :act(_, _)
  expect parse("split job{"/a".repeat(15)} a:1") fails :too_deep
}

test "a reason is optional, short and printable" {
  expect parse("fail job") == :act(["job"], :give_up(""))
  expect parse("fail job  café\rclosed ") == :act(["job"], :give_up("café closed"))
  expect parse("fail job {"x".repeat(256)}") is :act(_, _)
  expect parse(
    "fail job {each("x".repeat(257), "a\0b", "\x1b[2J", "a\u{2028}b")}"
  ) fails :bad_reason
}

test "a fail is read whatever its reason, and what's kept is safe to send" (output: List<u8>) {
  padding = "x".repeat(each(0, 250))
  :act(["job"], :give_up(reason)) =
    parse(concat(["fail job ", padding, output])) else panic("that isn't a failure of the job")
  expect reason.size <= 256 and reason.starts_with(padding) and reason == reason.trim()
  expect not reason.chars.any(c => c.is_unsafe_to_print())
}

test "a step is from 0.01 to 100 percent" {
  expect parse("watch job/a 2 0.01") == :watch(Watch { branch: ["job", "a"], depth: 2, step: 1 })
  expect parse("watch job 0 2.5") == :watch(Watch { branch: ["job"], depth: 0, step: 250 })
  expect parse("watch job 0 100") == :watch(Watch { branch: ["job"], depth: 0, step: 10_000 })
  expect parse("watch job 0 {each("0", "0.015", "100.01", "-1", "5%", "nan")}") fails :bad_step
  expect parse("watch job {each("-1", "all", "9".repeat(30))} 1") fails :bad_depth
}

test "other mistakes are told apart" {
  expect parse(each("start a/b", "take a//b")) fails :bad_path
  expect parse(each("start", "take a b", "report a 1", "split")) fails :bad_arguments
  expect parse(each("", "START a", "GET / HTTP/1.1")) fails :bad_command
}

test "no line causes a panic" (verb: Int, rest: List<u8>) {
  verbs = ["", "start ", "take ", "report a ", "split a ", "fail a ", "watch a 1 "]
  _ = parse(concat([verbs[verb.floor_mod(verbs.size)].bytes, rest])) catch _ { return }
}
