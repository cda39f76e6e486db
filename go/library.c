// Compiles the C that is generated beside the library.
#include "lib/comment_tree_rt.c"
#include "lib/comment_tree_try.c"
