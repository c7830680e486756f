# Search Trees in Slow Motion

A full-screen terminal program that feeds the same operations to an AVL tree and a B-tree.

    stet build && tmp/main
