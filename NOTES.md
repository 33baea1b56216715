# Notes

## Open questions about the spec
- **Which order chooses between expectations?** The spec only asks for a stated one. A call goes to
  an expectation that's still owed calls, then to the innermost scenario's, then to the one declared
  first. So an outer `expect` gets its calls before an inner `allow` does. The choice is made at the
  call, since its reply is needed then, and isn't revisited even if another would have passed.
- **Can an inner scenario lift an outer `never`?** No. A call that fits a `never` fails whatever else
  would take it, since a surprising failure does less harm than a surprising pass.
- **What about code that never ends?** The spec gives no limits, but one runaway scenario would take
  the results of all the others with it. So each run has limits, which count work and not time.

## Rules that must always hold
1. A scenario gives the same result alone as it does in the full run.
2. Every innermost scenario runs exactly once for each example row, after all the setup above it.
3. Each call satisfies at most one expectation, chosen by the stated order.
4. A scenario with an expected call still outstanding never passes.
5. A surprising call (unexpected, forbidden, one too many or out of order) always fails its scenario,
   even if the code under test catches failures.
6. The command exits with 0 only if something ran, every file was understood, and every run passed.
