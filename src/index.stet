// A set of (key, item) pairs that can list the items of one key.

// Most keys have one item, which takes much less memory by itself than in a Set.
type Group<T: Key + Copy + Owned> = one(T) | many(Box<Set<T>>)

pub type Index<K: Key + Copy + Owned, T: Key + Copy + Owned> { groups: Map<K, Group<T>> = Map() }
  // A key is forgotten with its last item, or every key ever seen would stay in memory.
  claim every _, group in @groups {
    if group is :many(items) { not items.is_empty() }
  }

pub fn Index.new<K: Key + Copy + Owned, T: Key + Copy + Owned>() -> Index<K, T> {
  claim every key: K, item: T { not result.has(key, item) }

  Index {}
}

pub fn Index.has(self, key: K, item: T) -> Bool {
  match @groups.get(key) {
    none => false
    some(:one(only)) => only == item
    some(:many(items)) => items.has(item)
  }
}

pub fn Index.has_key(self, key: K) -> Bool {
  claim result == any item: T { @has(key, item) }

  // These name the item that the claim says there is.
  prove if @groups.get(key) is some(:one(only)) { @has(key, only) }
  prove if @groups.get(key) is some(:many(items)) { @has(key, items.key_at(0)) }
  @groups.has(key)
}

pub fn Index.items(self, key: K) -> List<T> {
  claim every item: T { result.has(item) == @has(key, item) }

  match @groups.get(key) {
    none => []
    some(:one(only)) => [only]
    some(:many(items)) => items.keys()
  }
}

// Adds or removes a pair.
pub fn Index.set(edit self, key: K, item: T, is_present: Bool) {
  claim every other_key: K, other_item: T {
    @has(other_key, other_item)
      == if other_key == key and other_item == item {
        is_present
      } else {
        (old self).has(other_key, other_item)
      }
  }

  if is_present {
    edit group = @groups.get_or_insert(key, :one(item))
    match edit group {
      :one(only) => if only != item { group = :many(Box.of(Set.of([only, item]))) }
      :many(items) => items.add(item)
    }
  } else if @has(key, item) {
    if edit @groups[key] is :many(items) and items.size > 1 {
      items.swap_remove(item)
    } else {
      @groups.swap_remove(key)
    }
  }
}

test "a key lasts as long as it has an item" {
  var index = Index<Text, Int>()
  for item in [1, 2, 2] { index.set("a", item, true) }
  expect index.items("a") == [1, 2] and index.items("b").is_empty()

  index.set("a", 1, false)
  expect index.has_key("a") and not index.has("a", 1)
  index.set("a", 2, false)
  expect not index.has_key("a")
}
