// This file is only here for its proofs. A generic function is proved for the types that it's
// given, so this gives `walk` a tree that may answer anything, and differently each time.

import ./treewalk { BookmarkOf, Ending, From, Limit, Page, Progress, Tree }

pub data Failed {}

pub port Answers {
  children(path: [Text], from: From<Text>) -> Page<Text, Int, Int> fails Failed
  summarize(path: [Text], info: Int) -> Int fails Failed
  merge(parent: Int, child: Int, ending: Ending) -> Int
}

pub data AnyTree {}

pub AnyTree is Tree {
  fn children(self, path: [Text], from: From<Text>) -> Page<Text, Int, Int> fails Failed {
    Answers.children(path, from)
  }

  fn summarize(self, path: [Text], info: Int) -> Int fails Failed { Answers.summarize(path, info) }

  fn merge(self, edit parent: Int, child: Int, ending: Ending) {
    parent = Answers.merge(parent, child, ending)
  }
}

pub fn walk_any(tree: AnyTree, bookmark: BookmarkOf<AnyTree>, limit: Limit) -> Progress<AnyTree> {
  claim never panics
  claim terminates

  treewalk.walk(tree, bookmark, limit)
}
