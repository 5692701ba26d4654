// Shrinks a labeled directed graph by merging the nodes that no sequence of moves can tell apart,
// and explains the difference between any two that it keeps separate.

pub module

import ./graphs
import ./logic

pub type Graph<Tag: Key + Copy + Owned, Label: Key + Copy + Owned> = graphs.Graph<Tag, Label>
pub type Node<Tag: Key + Copy + Owned, Label: Key + Copy + Owned> = graphs.Node<Tag, Label>
pub type Move<Label: Key + Copy + Owned> = graphs.Move<Label>
pub type UnknownNode = graphs.UnknownNode
pub type Test<Tag: Key + Copy + Owned, Label: Key + Copy + Owned> = logic.Test<Tag, Label>
pub type Check<Tag: Key + Copy + Owned, Label: Key + Copy + Owned> = logic.Check<Tag, Label>
