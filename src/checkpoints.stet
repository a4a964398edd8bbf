// Work that can take a long time is given a checkpoint, which is a function to call at each step.
// If that fails, the work is abandoned. Why it failed is the caller's business.

// The checkpoint for work that always runs to its end.
pub fn never_stop() {}
