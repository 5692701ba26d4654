// Yes-or-no answers by check and node. A run can need one for most pairs of the two, or for very
// few, so they're kept as bits, on pages that are only made when they're needed.

const page_size = 64

// One check's answers, for nodes whose numbers are side by side.
type Page { is_known: u64 = 0, is_yes: u64 = 0 }

pub type Answers { pages: Map<(Size, Size), Page> }

pub fn Answers.new() -> Answers {
  claim every check: Size {
    every node: Size { result.get(check, node) is none }
  }

  Answers { pages: Map() }
}

pub fn Answers.get(self, check: Size, node: Size) -> Bool? {
  page = try @pages.get((check, node / page_size))
  page.get(node % page_size)
}

pub fn Answers.put(edit self, check: Size, node: Size, answer: Bool) {
  claim never panics
  claim every other_check: Size {
    every other_node: Size {
      @get(other_check, other_node)
        == if other_check == check and other_node == node {
          some(answer)
        } else {
          (old self).get(other_check, other_node)
        }
    }
  }

  @pages.get_or_insert((check, node / page_size), Page {}).put(node % page_size, answer)
}

type Slot = Int where 0 <= it < page_size

fn Page.get(self, slot: Slot) -> Bool? {
  if ((@is_known >> slot) & 1) == 0 { return none }
  ((@is_yes >> slot) & 1) == 1
}

fn Page.put(edit self, slot: Slot, answer: Bool) {
  claim every other in 0..page_size {
    @get(other) == if other == slot { some(answer) } else { (old self).get(other) }
  }

  bit = u64(1) << slot
  @is_known |= bit
  @is_yes = if answer { @is_yes | bit } else { @is_yes & ~bit }
}
