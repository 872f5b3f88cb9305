// A glance is a path that a run only asked about. If it's a folder, its names don't count, and if
// it's a link, it isn't followed. It's spelled as the path with a NUL in front, which no real path
// has, so it's tracked, scheduled and saved like any other.
const mark = "\0"

pub fn at(path: Str) -> Text { "{mark}{path}" }

pub fn is_one(path: Str) -> Bool { path.starts_with(mark) }

// Returns what to call a path on disk, or in the summary, whether or not it's a glance.
pub fn bare(path: Str) -> Str { path.trim_prefix(mark) }
