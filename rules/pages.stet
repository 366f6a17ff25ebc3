// What a page of children says, and when it's a good one.

part of rules

pub spec fn is_wanted<K: Ordered>(key: K, from: From<K>) -> Bool {
  match from {
    :first => true
    :at(lowest) => lowest <= key
    :after(passed) => passed < key
  }
}

pub spec fn is_in_order<K: Ordered, I, N>(children: [Child<K, I, N>]) -> Bool {
  every at in 1..children.size { children[at - 1].key < children[at].key }
}

// Whether these children include this key, or stop short of it with more to come.
pub spec fn reaches<K: Ordered, I, N>(children: [Child<K, I, N>], has_more: Bool, key: K) -> Bool {
  (any child in children { child.key == key })
    or (has_more and every child in children { child.key < key })
}

// How a page breaks its branch off, if it says that the branch is unreadable or has gone.
pub spec fn break_in<K, I, N>(page: Page<K, I, N>) -> Break? {
  if page.is_unreadable { :unreadable } else if page.is_gone { :vanished } else { none }
}

// Whether a page says unreadable or gone, or else is in order, and either has a child that was
// asked for or is the last.
pub spec fn is_good_page<K: Ordered, I, N>(page: Page<K, I, N>, from: From<K>) -> Bool {
  if break_in(page) is not none { return true }

  is_in_order(page.children)
    and (not page.has_more or any child in page.children { is_wanted(child.key, from) })
}
