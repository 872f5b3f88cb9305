// The options that decide which paths a result depends on.
pub data Mode { patterns: Set<Text> = Set(), is_traced: Bool = false }
