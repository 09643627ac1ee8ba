// Helpers for any list of items, which know nothing about channels.

// Returns 0, 1, 2 and so on, for each item.
pub fn positions<T>(items: [T]) -> List<Size> { List.filled_by(items.size, at => at) }

// No value is in two slots, though any number of slots may be empty.
pub spec fn has_no_repeats<T: Exact>(slots: [T?]) -> Bool {
  every later in 0..slots.size {
    every earlier in 0..later { slots[later] is none or slots[later] != slots[earlier] }
  }
}

// `order` has each position below `count` once.
pub spec fn is_order_of(order: [Size], count: Int) -> Bool {
  (every at in order { at < count })
    and (every at in 0..count { order.has(at) })
    and order.all_distinct(at => at)
}
