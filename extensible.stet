// Prepares an extensible document for a reader that knows only some extensions, and decides which
// unknown parts remain safe to keep after editing.

pub module

import ./inner/tree
import ./inner/view

pub type Node = tree.Node
pub type Kind = tree.Kind
pub type Addition = tree.Addition
pub type Role = tree.Role
pub type Dependency = tree.Dependency
pub type Malformed = tree.Malformed
pub type Flaw = tree.Flaw
pub type Unsupported = view.Unsupported

// A document that has been opened for one reader.
pub type Reading {
  original: Node,
  known: view.Known,

  // What the reader sees.
  pub readonly view: Node,
}

// Opens a document for a reader that knows the given extensions.
pub fn open(take document: Node, extensions: [Text]) -> Reading fails Malformed | Unsupported {
  tree.check(document)
  known = Set.of(extensions)
  seen = view.of(document, known)
  Reading { original: document, known, view: seen }
}
