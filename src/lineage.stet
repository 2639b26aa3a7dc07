// Works out how a page's texts are related: which are the same, and which were built on which.
// Revisions are named here by their positions in the page's history.
import ./history { Revision }

pub spec fn same_text(history: [Revision], a: Int, b: Int) -> Bool {
  0 <= a < history.size
    and 0 <= b < history.size
    and history[a].fingerprint == history[b].fingerprint
}

// `version` is the latest revision before `revert` with the same text.
pub spec fn restores(history: [Revision], revert: Int, version: Int) -> Bool {
  version < revert
    and same_text(history, version, revert)
    and every since in version + 1..revert { not same_text(history, since, revert) }
}

// Returns, for each revision, the latest earlier one with the same text.
pub fn find_restored(history: [Revision]) -> List<Size?> {
  claim lists_restored(history, result)

  var restored = List<Size?>(), latest = Map<Str, Size>()
  for at, revision in history {
    invariant every text, last in latest { last < at and history[last].fingerprint == text }
    invariant every done in 0..at {
      latest.get(history[done].fingerprint) is some(last) and last >= done
    }

    restored.push(latest.get(revision.fingerprint))
    latest[revision.fingerprint] = at
  }

  restored
}

pub spec fn lists_restored(history: [Revision], restored: [Size?]) -> Bool {
  restored.size == history.size
    and every at in 0..history.size { is_restored_by(history, restored[at], at) }
}

pub spec fn is_restored_by(history: [Revision], restored: Size?, at: Int) -> Bool {
  match restored {
    some(version) => restores(history, at, version)
    none => every earlier in 0..at { not same_text(history, earlier, at) }
  }
}

// The first revision with the same text as `at`.
pub spec fn origin(history: [Revision], at: Int) -> Int {
  claim result <= at
  claim if 0 <= at < history.size { same_text(history, result, at) }
  claim every earlier in 0..result { not same_text(history, earlier, at) }

  range_list(0, at).find_where(earlier => same_text(history, earlier, at)) else at
}

// A new text builds on the one that it replaced, and on all that that one builds on. Every text
// builds on itself.
pub spec fn builds_on(history: [Revision], at: Int, base: Int) -> Bool {
  decreases at

  first = origin(history, at)
  first == origin(history, base) or (first > 0 and builds_on(history, first - 1, base))
}

// One revision's text, in the tree of texts. `shortcut` is a revision whose text it builds on, and
// is `span` texts nearer the root.
pub data Node { origin: Size, shortcut: Size, span: Int }

pub spec fn is_tree_of(history: [Revision], tree: [Node]) -> Bool {
  every at in 0..tree.size {
    tree[at].origin == origin(history, at)
      and tree[at].shortcut <= at
      and builds_on(history, at, tree[at].shortcut)
  }
}

// Returns a node for each revision. Two shortcuts of equal span are joined into one, as in a skew
// binary number, so a search takes logarithmic time even if a long page is blanked again and again.
pub fn tree_of(history: [Revision], restored: [Size?]) -> List<Node> {
  proved require lists_restored(history, restored)
  claim result.size == history.size and is_tree_of(history, result)

  var tree = List<Node>()
  tree.reserve(history.size)
  for at in 0..history.size {
    invariant tree.size == at and is_tree_of(history, tree)

    if restored[at] is some(version) {
      prove origin(history, at) == origin(history, version)
      tree.push(tree[version])
    } else if at == 0 {
      tree.push(Node { origin: 0, shortcut: 0, span: 0 })
    } else {
      near = tree[at - 1]
      far = tree[near.shortcut]
      prove origin(history, at) == at
      proof building_on_is_transitive(history, at - 1, near.shortcut, far.shortcut)
      tree.push(
        if near.span == far.span {
          Node { origin: at, shortcut: far.shortcut, span: 1 + near.span + far.span }
        } else {
          Node { origin: at, shortcut: at - 1, span: 1 }
        }
      )
    }
  }

  tree
}

pub fn is_built_on(history: [Revision], tree: [Node], at: Size, base: Size) -> Bool {
  proved require tree.size == history.size and is_tree_of(history, tree)
  require at < history.size, base < history.size
  claim result == builds_on(history, at, base)

  wanted = tree[base].origin
  var reached = at
  while tree[reached].origin > wanted {
    invariant builds_on(history, reached, base) == builds_on(history, at, base)

    node = tree[reached]
    proof older_bases_are_shared(history, reached, node.shortcut, base)
    reached = if tree[node.shortcut].origin >= wanted { node.shortcut } else { node.origin - 1 }
  }

  proof a_base_is_older(history, reached, base)
  tree[reached].origin == wanted
}

pub proof fn a_base_is_older(history: [Revision], at: Int, base: Int) {
  decreases at
  claim if builds_on(history, at, base) { origin(history, base) <= origin(history, at) }

  if origin(history, at) > 0 { a_base_is_older(history, origin(history, at) - 1, base) }
}

pub proof fn building_on_is_transitive(history: [Revision], at: Int, middle: Int, base: Int) {
  decreases at
  claim if builds_on(history, at, middle) and builds_on(history, middle, base) {
    builds_on(history, at, base)
  }

  if origin(history, at) > 0 {
    building_on_is_transitive(history, origin(history, at) - 1, middle, base)
  }
}

proof fn older_bases_are_shared(history: [Revision], at: Int, middle: Int, base: Int) {
  decreases at
  claim if builds_on(history, at, middle) and origin(history, base) <= origin(history, middle) {
    builds_on(history, at, base) == builds_on(history, middle, base)
  }

  a_base_is_older(history, at, middle)
  if origin(history, at) > 0 {
    older_bases_are_shared(history, origin(history, at) - 1, middle, base)
  }
}
