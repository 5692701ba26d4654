# bisim
Shrinks a labeled directed graph by merging the nodes that no sequence of moves can tell apart, and
explains the difference between any two that it keeps separate.
