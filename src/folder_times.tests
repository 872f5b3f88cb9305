fn times(accessed: Int, modified: Int, changed: Int) -> Times {
  Times {
    accessed: FileTime.from_seconds(accessed),
    modified: FileTime.from_seconds(modified),
    changed: FileTime.from_seconds(changed),
  }
}

test "a listing is only ruled out by an access time that would have moved" {
  expect times(2, 1, 1).rule_out_listing(times(2, 5, 5))
  expect times(2, 1, 1).rule_out_listing(times(2, 1, 1))  // The events were older than our listing.
  (listed, now) = each(
    (times(2, 1, 1), times(4, 5, 5)),  // Somebody listed it.
    (times(0, 1, 1), times(0, 5, 5)),  // The disk keeps no access times,
    (times(1, 1, 1), times(1, 5, 5)),  // or it may not, and the folder is as it was made.
    (times(2, 1, 1), times(2, 2, 2)),  // It all happened within one tick.
    (times(9, 1, 1), times(9, 5, 5)),  // It's dated in the future.
  )
  expect not listed.rule_out_listing(now)
}

test "a new time is told from a chmod, even if names have moved" {
  (now, have_moved, is_new) = each(
    (times(4, 3, 7), false, false),  // a chmod
    (times(4, 6, 7), true, false),   // a save, and then a chmod
    (times(4, 7, 7), false, false),  // a chmod, and then a save that hasn't been heard yet
    (times(8, 3, 7), true, false),   // a save, after which the old time is put back
    (times(7, 7, 7), false, true),   // a touch
    (times(6, 7, 7), true, true),    // a touch, and then a save
    (times(4, 6, 7), false, true),   // The others set a time, and keep the access time.
    (times(4, 1, 7), true, true),
    (times(4, 9, 7), true, true),
  )
  expect times(4, 3, 3).suggest_new_time(now, have_moved) == is_new
}
