// What both ways of running a test share: how far a check has got, and which parts it has to try.

part of logic

// A check has its answer, or else needs the answer of this part for this node first.
type Progress = answered(Bool) | needs(Size, Size)

// Up to this many parts are just tried in turn, since a shortcut would cost more than it saves.
const few_parts = 2

// The parts of an `every_move`, with those that ask for a tag in a set. A node with very many moves
// can need a tag for each, and trying each tag on each move would take quadratic time.
type Choice<Tag: Key + Copy + Owned> { tags: Set<Tag>, other_parts: List<Size> }

Choice is Equal

fn choice_of<Tag: Key + Copy + Owned, Label: Key + Copy + Owned>(
  checks: [Check<Tag, Label>],
  parts: [Size],
) -> Choice<Tag> {
  proved require every part in parts { part < checks.size }

  claim result.lists(checks, parts)

  var choice = Choice<Tag> { tags: Set(), other_parts: [] }
  for part in parts {
    if checks[part] is :has_tag(tag) { choice.tags.add(tag) } else { choice.other_parts.push(part) }
  }

  choice
}

// A check's parts, apart from any that `accepts_tag` answers for. Most tests have no choices, so
// both of these rule that out before they hash.
inline fn Test.parts_to_try(self, at: Size) -> [Size] {
  if not @choices.is_empty() and @choices.get(at) is some(choice) {
    choice.other_parts
  } else {
    @checks[at].parts()
  }
}

inline fn Test.accepts_tag(self, at: Size, graph: Graph<Tag, Label>, node: Size) -> Bool {
  not @choices.is_empty()
    and @choices.get(at) is some(choice)
    and choice.tags.has(graph.nodes[node].tag)
}

spec fn Choice.stands_for<Tag: Key + Copy + Owned, Label: Key + Copy + Owned>(
  self,
  checks: [Check<Tag, Label>],
  at: Int,
) -> Bool {
  checks.get(at) is some(:every_move(_, parts)) and @lists(checks, parts)
}

// The tags and the other parts are these parts and no more.
spec fn Choice.lists<Tag: Key + Copy + Owned, Label: Key + Copy + Owned>(
  self,
  checks: [Check<Tag, Label>],
  parts: [Size],
) -> Bool {
  (every part in @other_parts { parts.has(part) })
    and (every tag in @tags {
      any part in parts { checks.get(part) is some(:has_tag(asked)) and asked == tag }
    })
    and every part in parts {
      @other_parts.has(part) or (checks.get(part) is some(:has_tag(tag)) and @tags.has(tag))
    }
}
