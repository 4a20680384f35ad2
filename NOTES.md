# Notes

## Open questions about the spec
- **May a suite be slow so that no victim is missed when it's tried last?** We say yes. If leaving
  out each of many tests changes what the rest read in a different way, each needs most of a run of
  the suite. README.md lists that shape. The alternative is to pass over a third kind of test.

## Rules that must always hold
1. A dependency is called confirmed only when two actual runs give the victim different results.
2. Every printed order reproduces its stated outcome from a fresh machine.
3. A test that restores a value before finishing isn't blamed for changing it.
4. The variable that's named is one that the polluter left changed, and that the victim then read.
5. No victim is missed whose result changes after one other test, or when the whole suite runs
   forward or backward. Nor is one whose result changes when it's moved to the end of the suite,
   forward or backward, unless it's of the two kinds that README.md says are passed over.
6. A printed order is short: without any one of its other tests, the problem goes away.
7. No suite can crash or hang the finder. A test that misbehaves just fails. (A suite can still need
   more memory than the computer has, which ends the program with 102.)

## Other rules
- A result is passing or failing. A test that fails in two orders, for two different reasons, is
  simply broken, and isn't called a victim.
- A test that only passes after another one is a victim too. The report says "needs" in place of
  "pollutes".
- The step limit is the only bound on a test's memory: at the highest, one test can take about 8 GB on
  each core.
- To restore a value is to put back the one that the test found, and not the fresh one. If `both` sets
  x and y, `tidy` resets just x, and the victim expects them to be equal, the report is that `tidy`
  pollutes it, in the order `both tidy victim`.
- To restore a pointer is to put back the same pointer. An equal copy of its block counts as a change.
- In an order of three or more tests, the one just before the victim is called the polluter, though
  all of them are needed.
- A victim gets a report for each test that pollutes it single-handed, and at most one longer order
  for each direction of the suite. It gets no longer order from a run in which it read a reported
  variable as its polluter left it, or whose tests shrink to just such a polluter. So one cause can
  hide another: search again after mending those that are reported.
- A test that's tried last gets at most one report: from the suite's order if that changes its result,
  or else from the reverse. A test whose result only changes if it has itself run earlier gets none.
- Each report names one variable. It's a word that cures the victim's failure by itself, or else one
  that causes that very failure by itself, of the last 32 changed words that the failing run read.
  If there's neither, it's one that brings about a failure at the same line along with those read
  before it. So others may be needed too.
- A heap word is named by the route that first led its reader to the block, as in `config[0]`, even
  if it then used another pointer to that block. A route of ten or more indexes is shown by its first
  and last four. Freeing a shared block counts as changing it.
- Reports are sorted by the victim's place in the suite, and are the same on every run. A victim's
  pairs are sorted by the polluter's place.
- A test that fails alone and is nobody's victim gets an `alone:` line, and doesn't affect `find`'s
  exit code.
- `--unconfirmed` gives one line for a test that isn't a victim: the first leftover that it reads in
  the forward run, or else in the backward one.
- The count of suggested orders leaves out the runs of each test alone, the two runs of the whole
  suite, all that it takes to try a test last and shrink that order, and the runs that confirm a
  dependency and find its variable.
- `run` may be given the same test twice, but `find` never repeats a test in an order.
- A setup that fails makes the suite a bad one, with exit code 2. It has the same step limit as a test.
- A name has ASCII letters, digits and underscores, and doesn't start with a digit.
- A line ends at LF or CR LF. Any other CR makes the suite a bad one, even in a comment or at the end
  of the file. The message gives the line of the first, counted by LF.
