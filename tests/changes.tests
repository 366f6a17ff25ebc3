// Walks of a tree that changes between two slices.

import ./outline { outline, rest, stopped }

// Stops just after a/b/m, and shows the rest of the walk once the tree has become `changed`.
fn resumed_in(changed: Str) -> Text {
  rest(outline(changed), stopped(outline("a/ a/b/ a/b/m a/b/y a/d e"), 3))
}

test "a node that's added ahead of the bookmark is entered, and one behind it isn't" {
  expect resumed_in("A a/ a/a a/b/ a/b/c a/b/m a/b/n a/c")
    == "+a/b/n -a/b/n=1 -a/b=3 +a/c -a/c=1 -a=5"
}

test "the walk carries on when the last child that it left is removed" {
  expect resumed_in("a/ a/b/ a/b/y") == "+a/b/y -a/b/y=1 -a/b=3 -a=4"
}

test "a branch that vanished is left with its partial summary" {
  expect resumed_in("a/ a/d e") == "-a/b=2(vanished) +a/d -a/d=1 -a=4 +e -e=1"
}

test "branches that vanished together are left innermost first" {
  expect resumed_in("e") == "-a/b=2(vanished) -a=3(vanished) +e -e=1"
  expect resumed_in("") == "-a/b=2(vanished) -a=3(vanished)"
}

test "a branch that's renamed to a later key is walked again under that name" {
  expect resumed_in("a/ a/c/ a/c/m") == "-a/b=2(vanished) +a/c +a/c/m -a/c/m=1 -a/c=2 -a=5"
}

test "a branch that's renamed to an earlier key waits for the next walk" {
  expect resumed_in("a/ a/a/ a/a/m a/a/y a/d") == "-a/b=2(vanished) +a/d -a/d=1 -a=4"
}

test "a branch that can no longer have children is just finished" {
  expect resumed_in("a a/b/ a/b/y e") == "-a/b=2(vanished) -a=3 +e -e=1"
}
