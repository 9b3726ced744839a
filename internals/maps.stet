// A call that std's Map doesn't have.

// Removes any one entry.
pub fn pop<V: Owned>(edit map: Map<Int, V>) -> (Int, V)? {
  if map.is_empty() { return none }
  key = map.key_at(map.size - 1)
  (key, map.swap_remove(key) else never)
}
