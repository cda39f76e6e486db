// A story's heap would otherwise cut its small blocks from spans, which it keeps until it's closed,
// and so a trim would give little back.
//
// This switch is undocumented. It's read by the generated lib/comment_tree_rt.c, and a later Stet
// could drop it with no error from the build. These tests would then fail:
//   TestAStoryThatGoesQuietGivesItsMemoryBack
//   TestTrimmingASmallStoryGivesItsMemoryBackAndKeepsTheLastViews
//   TestATrimmedStoryHoldsAtMostTwiceWhatItNeeds
//   TestProcessWithQuietStories
#define comment_tree_WITHOUT_SPANS

// Compiles the C that is generated beside the library.
#include "lib/comment_tree_rt.c"
#include "lib/comment_tree_try.c"
