// Writes a test out for a person to read.

import json

import ./logic { Check }

// What's still to be written of a line.
type Piece = words(Text) | part(Size)

// Returns the last check as a line. A nested check that's used more than once gets a number and a
// line of its own, which keeps the text in proportion to the list. Any hidden labels come last.
pub fn describe<Tag: Key + Copy + Owned + Shown, Label: Key + Copy + Owned + Shown>(
  checks: [Check<Tag, Label>],
  hidden: [Label],
) -> Text {
  require checks.size > 0
  proved require are_in_order(checks)

  claim terminates
  claim never panics

  numbers = number_shared(checks)
  var out = ""
  write_line(edit out, checks, numbers, checks.size - 1)
  for at, number in numbers {
    out.add("\nwhere #{number} is: ")
    write_line(edit out, checks, numbers, at)
  }

  for at, label in hidden {
    out.add(if at == 0 { "\nhiding: " } else { ", " })
    out.add(quoted(label))
  }

  out
}

// Numbers the shared checks from the outside in, and returns the numbers by position.
fn number_shared<Tag: Key + Copy + Owned, Label: Key + Copy + Owned>(
  checks: [Check<Tag, Label>],
) -> Map<Size, Size> {
  proved require checks.size > 0, are_in_order(checks)

  claim never panics
  claim every at, _ in result { at < checks.size }

  // Uses are only counted up to two.
  var use_counts = List.filled(checks.size, 0), numbers = Map<Size, Size>()
  use_counts[checks.size - 1] = 1
  for at, check in reverse checks {
    if use_counts[at] == 0 { continue }
    if use_counts[at] > 1 and not check.parts().is_empty() { numbers[at] = numbers.size + 1 }
    for part in check.parts() { use_counts[part] = min(use_counts[part], 1) + 1 }
  }

  numbers
}

fn write_line<Tag: Key + Copy + Owned + Shown, Label: Key + Copy + Owned + Shown>(
  edit out: Text,
  checks: [Check<Tag, Label>],
  numbers: Map<Size, Size>,
  outermost: Size,
) {
  proved require outermost < checks.size, are_in_order(checks)

  claim terminates
  claim never panics

  var pieces: List<Piece> = [:part(outermost)]
  while pieces.pop() is some(piece) {
    invariant every waiting in pieces { waiting.is_before(checks.size) }
    decreases pieces.sum(waiting => waiting.weight())

    match piece {
      :words(words) => out.add(words)
      :part(at) => if at != outermost and numbers.get(at) is some(number) {
        out.add("#{number}")
      } else {
        inner = pieces_of(checks[at]).reversed()
        proof parts_weigh_less(inner, at)
        pieces.append(inner)
      }
    }
  }
}

fn pieces_of<Tag: Key + Copy + Owned + Shown, Label: Key + Copy + Owned + Shown>(
  check: Check<Tag, Label>,
) -> List<Piece> {
  claim every piece in result {
    if piece is :part(at) { check.parts().has(at) }
  }

  match check {
    :has_tag(tag) => [:words("tag is {quoted(tag)}")]
    :some_move(label, parts) => after_some(quoted(label), parts)
    :every_move(label, parts) => after_every(quoted(label), parts)
    :some_wait(parts) => after_some("wait", parts)
    :every_wait(parts) => after_every("wait", parts)
    :some_hidden(parts) => after_some("hidden", parts)
    :every_hidden(parts) => after_every("hidden", parts)
  }
}

fn after_some(action: Str, parts: [Size]) -> List<Piece> {
  if parts.is_empty() { [:words("can {action}")] } else { nested("some {action}", parts, " and ") }
}

fn after_every(action: Str, parts: [Size]) -> List<Piece> {
  if parts.is_empty() {
    [:words("cannot {action}")]
  } else {
    nested("every {action}", parts, " or ")
  }
}

fn nested(moves: Str, parts: [Size], separator: Str) -> List<Piece> {
  var pieces: List<Piece> = [:words("after {moves} (")]
  for index, part in parts {
    if index > 0 { pieces.push(:words(separator)) }
    pieces.push(:part(part))
  }

  pieces.push(:words(")"))
  pieces
}

// Quoting keeps a tag or a label from being read as a part of the test.
fn quoted<T: Shown>(value: T) -> Text { json.quote("{value}") }

spec fn are_in_order<Tag: Key + Copy + Owned, Label: Key + Copy + Owned>(
  checks: [Check<Tag, Label>],
) -> Bool {
  every at, check in checks {
    every part in check.parts() { part < at }
  }
}

spec fn Piece.is_before(self, end: Int) -> Bool { not (self is :part(at) and at >= end) }

// A check outweighs any list of words and earlier checks, so writing it out leaves less to do.
spec fn Piece.weight(self) -> Int {
  claim result >= 1

  match self {
    :words(_) => 1
    :part(at) => weight_before(at + 1)
  }
}

// The most that a piece which is before this position can weigh.
spec fn weight_before(end: Int) -> Int {
  decreases end

  claim result >= 1
  claim every earlier in 0..end { weight_before(earlier) <= result }

  if end <= 0 { 1 } else { 1 + Int.max_value() * weight_before(end - 1) }
}

proof fn parts_weigh_less(pieces: [Piece], at: Size) {
  require pieces.size <= Int.max_value(), every piece in pieces { piece.is_before(at) }

  claim pieces.sum(piece => piece.weight()) < weight_before(at + 1)

  prove pieces.sum(piece => piece.weight()) <= pieces.size * weight_before(at)
}
