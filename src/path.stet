// The names of tasks. A path such as `import/users/part-1` is a job's name, and then the name of a
// child at each level below it.

pub const max_levels = 16
const max_name_size = 64
const name_bytes = ascii_set_where(c => c is 'a'..='z' | 'A'..='Z' | '0'..='9' | '.' | '_' | '-')

pub type Name = Text where is_name(it)
pub type TaskPath = List<Name> where 1 <= it.size <= max_levels

pub fn is_name(text: Str) -> Bool {
  1 <= text.size <= max_name_size and text.bytes.all(byte => name_bytes.has(byte))
}

pub fn parse(text: Str) -> TaskPath? {
  var names = List<Name>()
  for part in text.split('/') { names.push(try Name.of(part)) }

  TaskPath.of(names)
}

expect is_name("Part_1.csv-2") and is_name("x".repeat(64))
expect not is_name(each("", "a/b", "a b", "a:1", "é", "x".repeat(65)))
expect parse("import/users")?.join(" ") == "import users"
expect parse("a" + "/a".repeat(15))?.size == 16
expect parse(each("", "/a", "a/", "a//b", "a" + "/a".repeat(16))) is none
