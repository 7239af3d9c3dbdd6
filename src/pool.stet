// A list that reuses the slots of the items that are no longer needed.
pub type Pool<T: Plain> { pub items: List<T> = [], pub vacant: List<u32> = [] }

pub inline fn Pool.add(edit self, item: T) -> u32 {
  if @vacant.pop() is some(slot) {
    @items[slot] = item
    return slot
  }

  @items.push(item)
  u32(@items.size - 1)
}
