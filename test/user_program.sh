# For scripts that try the package as a user would. It moves to a new program that imports it. That
# program has to prove the walker's `proved require` lines again for its own types to be released.

package=$PWD
work=$(mktemp -d)
trap 'rm -rf "$work"' EXIT
stet new "$work/user" tool empty > /dev/null
cd "$work/user"
stet add "$package" local/treewalk > /dev/null

# Writes a program that walks a branch and its leaf, one in each slice, and prints how many events
# there were. Its arguments are the key, id, info and summary, each as "TYPE = VALUE". The top has
# that id too, if has_top_id is yes. If has_budget is yes, both nodes are too costly for a slice.
write_program() {
  top_id=
  if [ "${has_top_id:-no}" = yes ]; then top_id="fn top_id(self) -> Id? { some(${2#* = }) }"; fi

  node_cost=
  bounds=1
  if [ "${has_budget:-no}" = yes ]; then
    node_cost="fn node_cost(self, _path: [Name], _info: Info) -> treewalk.Cost { 5 }"
    bounds="9, budget: 4"
  fi

  cat > src/main.stet <<END
import local/treewalk { Child, Ending, From, Page, Tree }

type Name = ${1%% = *}
type Id = ${2%% = *}
type Info = ${3%% = *}
type Summary = ${4%% = *}
data Chain {}

Chain is Tree {
  fn children(self, path: [Name], _from: From<Name>) -> Page<Name, Id, Info> {
    child = Child<Name, Id, Info> {
      key: ${1#* = },
      id: ${2#* = },
      info: ${3#* = },
      is_branch: path.is_empty(),
    }

    Page { children: [child] }
  }

  $top_id
  $node_cost
  fn summarize(self, _path: [Name], _info: Info) -> Summary { ${4#* = } }
  fn merge(self, edit parent: Summary, child: Summary, _ending: Ending) { parent = child }
}

fn main() {
  var bookmark = treewalk.start(Chain {}, ${4#* = }), events = 0
  while not bookmark.is_finished {
    progress = treewalk.walk(Chain {}, bookmark, $bounds) catch _ { panic("a good page was refused") }
    events += progress.events.size
    bookmark = progress.bookmark
  }

  Console.print("{events} events")
}
END
}

releases() {
  echo "releasing: $*"
  write_program "$@"
  stet release
  test "$(out/main)" = "4 events"
}
