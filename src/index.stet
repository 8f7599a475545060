// A set of (key, item) pairs that can list the items of one key.

pub type Index<K: Key + Copy + Owned, T: Key + Copy + Owned> { groups: Map<K, Set<T>> = Map() }
  // A key is forgotten with its last item, or every key ever seen would stay in memory.
  claim every _, group in @groups { not group.is_empty() }

pub fn Index.new<K: Key + Copy + Owned, T: Key + Copy + Owned>() -> Index<K, T> {
  claim every key: K, item: T { not result.has(key, item) }

  Index {}
}

pub fn Index.has(self, key: K, item: T) -> Bool {
  @groups.get(key) is some(group) and group.has(item)
}

pub fn Index.has_key(self, key: K) -> Bool {
  claim result == any item: T { @has(key, item) }

  // This names the item that the claim says there is.
  prove if @groups.get(key) is some(group) { @has(key, group.key_at(0)) }
  @groups.has(key)
}

pub fn Index.items(self, key: K) -> List<T> {
  claim every item: T { result.has(item) == @has(key, item) }

  if @groups.get(key) is some(group) { group.keys() } else { [] }
}

// Adds or removes a pair.
pub fn Index.set(edit self, key: K, item: T, is_present: Bool) {
  claim every other_key: K, other_item: T {
    @has(other_key, other_item)
      == if other_key == key and other_item == item {
        is_present
      } else {
        (old self).has(other_key, other_item)
      }
  }

  if is_present {
    @groups.get_or_insert(key, Set()).add(item)
  } else if edit @groups.get(key) is some(group) {
    group.swap_remove(item)
    if group.is_empty() { @groups.swap_remove(key) }
  }
}

test "a key lasts as long as it has an item" {
  var index = Index<Text, Int>()
  for item in [1, 2, 2] { index.set("a", item, true) }
  expect index.items("a") == [1, 2] and index.items("b").is_empty()

  index.set("a", 1, false)
  expect index.has_key("a") and not index.has("a", 1)
  index.set("a", 2, false)
  expect not index.has_key("a")
}
