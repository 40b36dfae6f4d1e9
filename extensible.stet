// Prepares an extensible document for a reader that knows only some extensions, and decides which
// unknown parts remain safe to keep after editing.

pub module

import ./inner/tree

pub type Node = tree.Node
pub type Kind = tree.Kind
pub type Addition = tree.Addition
pub type Role = tree.Role
pub type Dependency = tree.Dependency
pub type Malformed = tree.Malformed
pub type Flaw = tree.Flaw
