// Numbers values by their positions in a set.

// Returns the item's position in the set, adding it at the end if it's new.
pub fn intern<T: Key + Copy + Owned>(edit items: Set<T>, item: T) -> Size {
  claim (old items).keys().is_prefix_of(items.keys())
  claim result < items.size and items.keys()[result] == item
  claim items.size == old items.size
    or (items.size == old items.size + 1 and result == old items.size)

  if items.position(item) is some(at) { return at }
  items.add(item)
  items.size - 1
}
