# Notes

## Open questions about the spec
- **What counts as a different result?** We took it to mean passing or failing. A test that fails in
  two orders, for two different reasons, is simply broken, and isn't called a victim.
- **Is a test that only passes after another one a victim?** We say yes, since its result depends on
  what was left behind. The report says "needs" in place of "pollutes".
- **How long may a test run?** The spec gives no limit, but a leftover lock can make a test spin
  forever. A test fails after 1,000,000 steps, unless the suite sets another limit.

## Rules that must always hold
1. A dependency is called confirmed only when two actual runs give the victim different results.
2. Every printed order reproduces its stated outcome from a fresh machine.
3. A test that restores a value before finishing isn't blamed for changing it.
4. The variable that's named is one that the polluter left changed, and that the victim then read.
5. No victim is missed whose result changes after one other test, or in a run of the whole suite.
6. A printed order is short: without any one of its other tests, the problem goes away.
7. No suite can crash or hang the finder. A test that misbehaves just fails.
