// What a test's last traced run has shown, which clears up doubts about the next.
pub data Lessons {
  leftovers: Set<Text> = Set(),    // what it made, and didn't remove
  removes_appended: Bool = false,  // It has removed a file that it may have created by appending.
  // It opened a file for reading and then replaced it, so it matters whether it takes any bytes.
  // Tracing every read is too slow to do otherwise.
  traces_reads: Bool = false,
  links: Map<Text, Text> = Map(),  // the targets of those in what it borrowed
}
