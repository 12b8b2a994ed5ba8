// What the prelude's lists lack.

// Whether two lists have the same things in them, in any order.
pub fn has_same_items<T: Equal>(a: [T], b: [T]) -> Bool {
  a.all(it => b.has(it)) and b.all(it => a.has(it))
}

expect has_same_items([1, 2, 2], [2, 1]) and not has_same_items([1, 2], [1])
