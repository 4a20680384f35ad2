# Notes

## Rules that must always hold
1. A dependency is called confirmed only when two actual runs give the victim different results.
2. Every printed order reproduces its stated outcome from a fresh machine.
3. A test that restores a value before finishing isn't blamed for changing it, on any line.
4. The variable that's named is one that the polluter left changed, and that the victim then read. In
   `explain`, the reader may be another later test, and the same goes for the test on a `via:` line.
   In a merged report, the victim that a line names reads the polluter's value in the merged order.
5. No victim is missed whose result changes after one other test, or when the whole suite runs
   forward or backward. Nor is one whose result changes when it's moved to the end of the suite,
   forward or backward, unless it's of the two kinds that README.md says are passed over. This holds
   even where it makes the search slow.
6. A printed order is short: without any one of its other tests, the problem goes away. So it does
   without any stretch of tests that ends just before the polluter. In a "pollutes" report from
   `explain`, the problem is that the order fails and its control passes. A merged order is exempt:
   it's short if it has just the polluter and its victims.
7. No suite can crash or hang the finder. A test that misbehaves just fails. (A suite can still need
   more memory than the computer has, which ends the program with 102.)
8. A cure works: in the given order without its tests, the victim passes, and with any one put back,
   it fails.
9. With `--grouped`, each dependency that `find` reports is shown exactly once, and no other is.

## Other rules

### Suites and orders
- A name has ASCII letters, digits and underscores, and doesn't start with a digit.
- A lone CR is refused even in a comment or at the end of the file. The message gives the line of the
  first, counted by LF.
- A setup that fails makes the suite a bad one. It has the same step limit as a test.
- The names in an `--order` file are separated by any of Unicode's white space. It has no comments.
  One byte order mark is ignored, at the very start of the file.
- `run` may be given the same test twice. `explain` refuses that even after the victim.

### What counts as a dependency
- A result is passing or failing. A test that fails in two orders, for two different reasons, is
  simply broken, and isn't called a victim. Nor is one whose result only changes if it has itself run
  earlier.
- To restore a value is to put back the very one that the test found. The fresh value won't do, nor
  will a pointer to an equal copy of a block. If `both` sets x and y, `tidy` resets just x, and the
  victim expects them to be equal, then `tidy` pollutes it, in the order `both tidy victim`.

### What `find` prints
- In an order of three or more tests, the one just before the victim is called the polluter, though
  all of them are needed.
- A victim gets a report for each test that pollutes it single-handed, and at most one longer order
  for each direction of the suite. It gets no longer order from a run in which it read a reported
  variable as its polluter left it, or whose tests shrink to just such a polluter. So one cause can
  hide another: search again after mending those that are reported.
- A test that's tried last gets at most one report: from the suite's order if that changes its result,
  or else from the reverse.
- Reports are sorted by the victim's place in the suite, and are the same on every run. A victim's
  pairs are sorted by the polluter's place.
- `--unconfirmed` gives one line for a test that isn't a victim: the first leftover that it reads in
  the forward run, or else in the backward one.
- The count of suggested orders leaves out the runs of each test alone, the two runs of the whole
  suite, all that it takes to try a test last and shrink that order, the extra runs to cut out a
  stretch and shrink again, and the runs that confirm a dependency and find its variable. Tests that
  differ only in their scratch blocks count as one suspect once the suite's tests, each run alone,
  leave some word pointing to more than eight new addresses.

### Which word a line names
- A `variable:` or `via:` line names one word, though others may be needed too. Where words are tried
  one by one, those are the last 32 changed words that a run reads. `explain` tries the order's and
  then the control's. It takes the first of these kinds that there is, and `find` starts at the third:
  1. A word that removes the problem if it alone is put back as its test ends, and that then acts like
     leaving that test out: each later test passes, or fails at the same line, just as it would
     without that test, both in the order and in the control.
  2. Any other word that removes the problem in that way.
  3. A word that cures the victim's failure by itself. From here on, `find` goes by what the failing
     run reads, and `explain` by the run whose result the test changes.
  4. A word that causes that very failure by itself.
  5. A word that brings about a failure at the same line, along with those read before it.
- `explain` chooses the word before its read, so it may name one that only the control reads. The read
  is from the order if that reads the change, even harmlessly, and otherwise from the control. It's the
  victim's if that run has one, or else the first. A heap word is the same word in both runs if one
  test allocated it, at the same place among the words that it allocated.
- Freeing a shared block counts as changing it. A block that a test allocated isn't named as its
  change, but the word that leads to the block is.
- A heap word is named by the route that first led its reader to the block, as in `config[0]`, even
  if it then used another pointer to that block. A route of ten or more indexes is shown by its first
  and last four.

### What `find --grouped` merges
- Victims join in the suite's order. One is left out if it would pass in the order or fail in the
  control, or if it would get a `variable:` line but not read that word with the value that the
  polluter left. If any is left out, there's a second try, without each victim that pollutes a later
  one that's kept or erases its variable's change, whether or not that one would get a line. To erase
  a change is to leave any other value there, whatever the control has, so an unused block never
  affects what's merged. The second try is used if it has more victims. A still larger merge may exist.
- A merged report's outcomes, and the lines of its reads, are from its own order. So a victim may fail
  there in another way than it does straight after the polluter.

### Which cure `explain` gives
- There may be a smaller cure than the one that's given. The same input gives the same cure.
- If the victim passes alone, the polluter comes just before it in a report's order. So of a chain of
  leaks, the cure has the last test and not the first.
