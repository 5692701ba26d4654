// Many short lists that are stored end to end, so that reading them misses the cache less often.

pub type Rows<T: Copy + Owned> { items: List<T>, starts: List<Size> }

pub fn Rows.of(lists: [List<T>]) -> Rows<T> {
  var rows = Rows<T> { items: [], starts: [0] }
  for list in lists {
    rows.items.extend(list)
    rows.starts.push(rows.items.size)
  }

  rows
}

pub fn Rows.row(self, at: Size) -> [T] { @items[@starts[at]..@starts[at + 1]] }
