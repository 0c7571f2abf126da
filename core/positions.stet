// Finds where items are in a list, so that their answers can be put back in the same places.

// The positions of the items that pass the test, in order.
pub fn positions_where<Item: Owned>(items: [Item], test: fn(Item) -> Bool) -> List<Size> {
  claim result.size <= items.size
  claim every k in result { k < items.size and test(items[k]) }
  claim every k, item in items {
    if test(item) { result.has(k) }
  }

  claim every j in 0..result.size {
    every i in 0..j { result[i] < result[j] }
  }

  var positions = List<Size>()
  for k, item in items {
    if test(item) { positions.push(k) }
  }

  positions
}

// Where each key's items are, in order.
pub fn positions_by_key<Item: Owned, K: Key + Owned + Copy>(
  items: [Item],
  key_of: fn(Item) -> K,
) -> Map<K, List<Size>> {
  claim every k, item in items { result.get(key_of(item)) is some(places) and places.has(k) }
  claim every key, places in result {
    (every k in places { k < items.size and key_of(items[k]) == key })
      and (every j in 0..places.size {
        every i in 0..j { places[i] < places[j] }
      })
  }

  var positions = Map<K, List<Size>>()
  for k, item in items { positions.get_or_insert(key_of(item), []).push(k) }
  positions
}
