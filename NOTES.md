# Notes

## Open questions about the spec
None.

## Rules that must always hold
1. A scenario gives the same result alone as it does in the full run.
2. Every innermost scenario runs exactly once for each example row, after all the setup above it.
3. Each call satisfies at most one expectation, chosen by the stated order.
4. A scenario with an expected call still outstanding never passes.
5. A surprising call (unexpected, forbidden, one too many or out of order) always fails its scenario,
   even if the code under test catches failures.
6. The command exits with 0 only if something ran, every file was understood, and every run passed.
7. A call gets the next reply of the expectation that it satisfies.
8. No run can hold up the others without end. All of its work counts toward its step limit, and the
   work of its report is bounded too.
9. The command never exits with 0 after passing over a link that could hold scenarios, unless the
   link is hidden or was run by name.
10. No explanation says that a call should have fitted an expectation of zero calls.

## Other rules
LANGUAGE.md has the rules of the language itself.
- Files run in the order given, a folder's by name, and runs in the order written. A folder's hidden
  files, folders and links are skipped.
- In a searched folder, a link named *.scn is read as a file, and is refused if it leads outside.
  Any other link is reported, and counts as a file that couldn't be run, unless it's known to lead to
  a plain file or is on the command line too. Nothing is known of one that leads outside the folder.
  On the command line it needs the same path, with or without a closing slash, so `scenario .` has
  to be given `./billing`, and not `billing`.
- Errors in files go to standard error. Only a file's first syntax error is shown, but all of its
  wrong names are. Either stops the whole file, even if `--line` or `--only` selects another part.
- A scenario with no checks and no expectations passes, if it makes no call and raises nothing.
- `--line` needs a single file. Several lines narrow the selection, and so does adding `--only`.
- A call goes to an expectation that's still owed calls, then to the innermost scenario's, then to
  the one declared first. So an outer `expect` gets its calls before an inner `allow` does. The choice
  is made at the call, and isn't revisited even if another would have passed.
- An inner scenario can't lift an outer `never`. A call that fits one fails, whatever else would take
  it.
- Each run has limits, which count work and not time.
- Memory has no limit of its own. Only the step limit bounds it, so a run that hoards values can take
  about 6.5 GB, and a machine that runs out loses the later scenarios' results too.
- The closest expectation is a `never` that fits. Otherwise it's of the call's operation, or failing
  that, of one with the same service or name. Among those, a `never` comes last. Then it's chosen by
  the fewest wrong arguments, the fewest differences inside them, the most alike texts at any depth,
  which is still owed, which has room, the innermost scenario, and the first declared.
- If the closest is a `never` of the call's operation that doesn't fit, its only explanation is
  `it doesn't forbid this call, but nothing allows it`. Any count of zero is a `never`.
- The closest call to an outstanding expectation is one of its operation that went elsewhere. It's
  chosen by its arguments in the same way, then by being made after the declaration, then the first.
- One report's searches stop after about 100,000,000 items and bytes in all, whatever `--max-steps`
  says. An item that has to be lined up counts for ten. The report then settles for the closest so
  far, and says so. The verdict is the same either way.
- A report cuts a value at 160 bytes, and lists at most ten differences for a value, ten outstanding
  expectations and the last ten calls. A list's indexes are those of the value that was got.
- Plain lists are lined up, so that one insertion is one difference.
- A list pattern that has `any`, `..` or a comparison in it is compared by position, with one
  exception. If it doesn't end in `..`, the list has one item more or one fewer, and all the others
  fit in order, that item is the only difference. If several would do, any may be named.
- All lists are compared by position once a report has lined up about 20,000,000 items and bytes. An
  item that's only compared counts for a tenth of one.
- Control characters in titles, file names and source lines are replaced when they're printed.
