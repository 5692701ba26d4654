// Reads a test's text as a person would, by the README's table. It shares no code with the writer.

import json

import ./logic { Check, Test }

// A test written out in full, so that two can be compared however they share their parts. Each
// different check is listed once, in the order that a reading from left to right finishes it.
pub data Meaning { checks: List<Check<Text, Text>> = [], hidden: List<Text> = [] }

// What the test's checks say, with its tags and labels as they're shown.
pub fn meaning_of<Tag: Key + Copy + Owned + Shown, Label: Key + Copy + Owned + Shown>(
  test: Test<Tag, Label>,
) -> Meaning {
  var meaning = Meaning { hidden: test.hidden().map(label => "{label}") }, found = Map<Size, Size>()
  _ = follow(test.checks, test.checks.size - 1, edit meaning, edit found)
  meaning
}

fn follow<Tag: Key + Copy + Owned + Shown, Label: Key + Copy + Owned + Shown>(
  checks: [Check<Tag, Label>],
  at: Size,
  edit meaning: Meaning,
  edit found: Map<Size, Size>,
) -> Size {
  if found.get(at) is some(known) { return known }
  var parts = List<Size>()
  for part in checks[at].parts() { parts.push(follow(checks, part, edit meaning, edit found)) }
  found[at] = place(edit meaning, match checks[at] {
    :has_tag(tag) => :has_tag("{tag}")
    :some_move(label, _) => :some_move("{label}", parts)
    :every_move(label, _) => :every_move("{label}", parts)
    :some_wait(_) => :some_wait(parts)
    :every_wait(_) => :every_wait(parts)
    :some_hidden(_) => :some_hidden(parts)
    :every_hidden(_) => :every_hidden(parts)
  })

  found[at]
}

fn place(edit meaning: Meaning, check: Check<Text, Text>) -> Size {
  meaning.checks.push_unique(check)
  meaning.checks.find(check) else panic("it was just added")
}

pub data Unreadable { rest: Text }

// What the text says. It fails on anything that the table doesn't allow, and on a `where` line that
// repeats a number or that nothing refers to.
pub fn read_back(text: Str) -> Meaning fails Unreadable {
  lines = text.lines()
  var reader = Reader {}
  for at, line in lines[1..] {
    reader.rest = line
    if at + 2 == lines.size and reader.skip("hiding: ") {
      reader.hidden_labels()
      break
    }

    reader.demand("where #")
    number = reader.number()
    reader.demand(" is: ")
    if reader.unread.put(number, reader.rest) is not none { fail Unreadable { rest: line } }
  }

  _ = reader.line(lines[0])
  if reader.unread.values().first() is some(rest) { fail Unreadable { rest } }
  reader.meaning
}

type Reader {
  rest: Text = "",
  meaning: Meaning = Meaning {},
  // The `where` lines by number, before and after they're read.
  unread: Map<Int, Text> = Map(),
  named: Map<Int, Size> = Map(),
}

fn Reader.line(edit self, take line: Text) -> Size fails Unreadable {
  outer = replace(edit @rest, line)
  at = @check()
  if not @rest.is_empty() { fail Unreadable { rest: @rest } }
  @rest = outer
  at
}

fn Reader.hidden_labels(edit self) fails Unreadable {
  loop {
    label = @string()
    @meaning.hidden.push(label)
    if @rest.is_empty() { return }
    @demand(", ")
  }
}

fn Reader.check(edit self) -> Size fails Unreadable {
  if @skip("#") { return @named_check(@number()) }
  check: Check<Text, Text> = if @skip("tag is ") {
    :has_tag(@string())
  } else if @skip("can wait") {
    :some_wait([])
  } else if @skip("cannot wait") {
    :every_wait([])
  } else if @skip("after some wait") {
    :some_wait(@parts(" and "))
  } else if @skip("after every wait") {
    :every_wait(@parts(" or "))
  } else if @skip("can hidden") {
    :some_hidden([])
  } else if @skip("cannot hidden") {
    :every_hidden([])
  } else if @skip("after some hidden") {
    :some_hidden(@parts(" and "))
  } else if @skip("after every hidden") {
    :every_hidden(@parts(" or "))
  } else if @skip("can ") {
    :some_move(@string(), [])
  } else if @skip("cannot ") {
    :every_move(@string(), [])
  } else if @skip("after some ") {
    :some_move(@string(), @parts(" and "))
  } else {
    @demand("after every ")
    :every_move(@string(), @parts(" or "))
  }

  place(edit @meaning, check)
}

fn Reader.named_check(edit self, number: Int) -> Size fails Unreadable {
  if @named.get(number) is some(at) { return at }
  line = @unread.swap_remove(number) else fail Unreadable { rest: "#{number}{@rest}" }
  at = @line(line)
  @named[number] = at
  at
}

fn Reader.parts(edit self, separator: Str) -> List<Size> fails Unreadable {
  @demand(" (")
  var parts: List<Size> = [@check()]
  while @skip(separator) { parts.push(@check()) }
  @demand(")")
  parts
}

fn Reader.string(edit self) -> Text fails Unreadable {
  var end = 1
  while @rest.get(end) is some(byte) and byte != '"' {
    end += if byte == '\\' { 2 } else { 1 }
  }

  quoted = @rest.slice(0, end + 1) else fail Unreadable { rest: @rest }
  string = json.try_decode<Text>(quoted) else fail Unreadable { rest: @rest }
  @rest = @rest[end + 1..]
  string
}

fn Reader.number(edit self) -> Int fails Unreadable {
  end = @rest.bytes.find_where(byte => not byte.is_digit()) else @rest.size
  number = @rest[..end].to_int() else fail Unreadable { rest: @rest }
  @rest = @rest[end..]
  number
}

fn Reader.skip(edit self, words: Str) -> Bool {
  @rest = @rest.strip_prefix(words) else return false
  true
}

fn Reader.demand(edit self, words: Str) fails Unreadable {
  if not @skip(words) { fail Unreadable { rest: @rest } }
}
