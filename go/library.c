// A story's heap would otherwise cut its small blocks from spans, which it keeps until it's closed.
#define comment_tree_WITHOUT_SPANS

// Compiles the C that is generated beside the library.
#include "lib/comment_tree_rt.c"
#include "lib/comment_tree_try.c"
