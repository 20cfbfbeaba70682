// Helpers for lists, which know nothing of phones or pieces.

pub spec fn has_no_repeats<T: Exact + Equal>(items: [T]) -> Bool {
  every j in 0..items.size {
    every i in 0..j { items[i] != items[j] }
  }
}

pub spec fn count_of_key(keys: [Size?], key: Int) -> Int {
  keys.count(other => other is some(found) and found == key)
}

// For each key below `key_count`, returns the positions in `keys` that have it, in order.
pub fn positions_by_key(keys: [Size?], key_count: Size) -> List<List<Size>> {
  claim result.size == key_count
  claim every key, group in result {
    group.size == count_of_key(keys, key)
      and has_no_repeats(group)
      and every at in group { at < keys.size and keys[at] is some(found) and found == key }
  }

  claim every at, found in keys {
    if found is some(key) { key < key_count and result[key].has(at) }
  }

  var groups = List.filled(key_count, List<Size>())
  for position, current in keys {
    invariant groups.size == key_count
    invariant every key, group in groups { group.size == count_of_key(keys[..position], key) }
    invariant every group in groups { has_no_repeats(group) }
    invariant every key, group in groups {
      every at in group { at < position and keys[at] is some(found) and found == key }
    }

    if current is some(key) { groups[key].push(position) }
  }

  groups
}
