# Notes

## Open questions
- **How long does "once failed to find" last?** It's taken at its word: a path stays on a test's
  list until it's created, even if later runs don't look for it. That can cost one needless run.
- **What has "changed"?** Any write, even of the same bytes, since the test may have read the file
  halfway through. A change of its times, mode or owner counts too.

## Rules that must always hold
1. A test never shows as passing if a file that it read has changed since that run began.
2. Creating a file that a test once failed to find reruns that test.
3. Constant saving in one place never starves tests elsewhere.
4. A save reruns only the tests that it could affect, and a burst of saves reruns each once.
5. Of the tests that a burst affects, those that failed most recently start first.
6. No more tests run at once than I asked for, and no test runs twice at once.
