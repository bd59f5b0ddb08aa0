// What it means to sort a list, for the specs of a record's parameters and of a list of keys.

// The same items, sorted by their keys.
pub spec fn in_order<T: Exact>(items: [T], key: fn(T) -> u16) -> [T] {
  decreases items.size
  claim is_permutation(result, items)
  claim every j in 0..result.size {
    every i in 0..j { key(result[i]) <= key(result[j]) }
  }

  last = items.last() else return []
  others = in_order(items[..items.size - 1], key)
  at = others.find_where(other => key(other) > key(last)) else others.size
  others[..at] + [last] + others[at..]
}

// Items whose keys ascend are already in order.
pub proof fn order_is_kept<T: Exact>(items: [T], key: fn(T) -> u16) {
  require every j in 0..items.size {
    every i in 0..j { key(items[i]) < key(items[j]) }
  }

  decreases items.size
  claim identical(in_order(items, key), items)

  if items.size > 0 { order_is_kept(items[..items.size - 1], key) }
}
