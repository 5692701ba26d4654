// Many short lists that are stored end to end, so that reading them misses the cache less often.

pub type Rows<T: Equal + Copy + Owned> {
  items: List<T>,
  // Where each row starts, and then where the last one ends.
  starts: List<Size>,
}
  claim @starts.size > 0 and @starts[@starts.size - 1] == @items.size
  claim every at in 1..@starts.size { @starts[at - 1] <= @starts[at] <= @items.size }

pub fn Rows.of(lists: [List<T>]) -> Rows<T> {
  claim never panics
  claim result.count() == lists.size and every at, list in lists { result.items_of(at) == list }

  var items = List<T>(), starts: List<Size> = [0]
  for done, list in lists {
    invariant starts.size == done + 1 and starts[done] == items.size
    invariant every at in 0..done {
      starts[at] <= starts[at + 1] <= items.size and items[starts[at]..starts[at + 1]] == lists[at]
    }

    items.extend(list)
    starts.push(items.size)
  }

  Rows { items, starts }
}

pub fn Rows.row(self, at: Size) -> [T] {
  proved require at < @count()

  claim never panics
  claim result == @items_of(at)

  @items[@starts[at]..@starts[at + 1]]
}

pub spec fn Rows.count(self) -> Int { @starts.size - 1 }

pub spec fn Rows.items_of(self, at: Int) -> [T] {
  opaque

  if 0 <= at < @count() { @items[@starts[at]..@starts[at + 1]] } else { [] }
}
