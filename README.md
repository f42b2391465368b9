# treecheck
Compares the folder trees that are drawn in a document with the real folder, and redraws them.
