# Reviews

## 2027-01-08, at fff20ae

**Tried.** 92,000 random suites of 3 to 70 tests went through the built program, against a separate
machine written for this review. That checked printed outcomes, missed pairs, tests tried last, that
`--grouped` shows each dependency once, and `explain`'s cures. All agreed. By hand I tried victims
that disturb each other, odd names, numbers and bytes, empty files, pipes, links, a full disk, and
about ten shapes of large suite. Times are on four cores. In the suites below, `;` is a line break.

### Bugs

**1. An unused `alloc` in the polluter makes `--grouped` name the wrong variable, or merge nothing.**

    global x; global config
    setup; alloc r0, 1; store config, r0; end
    test p; alloc r9, 1; store config, 0; store x, 1; end
    test a; alloc r1, 1; store config, r1; load r0, x; expect r0 == 0; end
    test b; load r0, config; load r1, r0[0]; load r0, x; expect r0 == 0; end

`a` gives `config` its own new block in both the order and the control. That erases `p`'s change, so
by NOTES.md `b` keeps its own report, as it does if `alloc r9, 1` is deleted. Instead `find --grouped`
prints the order `p a b`, with this line:

    variable: config, changed from pointer@2 to 0 at line 9, read at line 19 by b

In that order `b` reads a good pointer at line 19, and fails only because of `x`.

    global config
    setup; alloc r0, 1; store config, r0; end
    test p; alloc r9, 1; store config, 0; end
    test a; load r0, config; alloc r1, 1; store config, r1; free r0; end
    test b; load r0, config; load r1, r0[0]; end
    test c; load r0, config; load r1, r0[0]; end

Here NOTES.md says to try again without `a`, which erases the change, and so to merge `p b c`. It
does that if `alloc r9, 1` is deleted. Instead it merges nothing. With 299 tests like `b`, that one
line turns 2 reports into 300, though no test can see the block.

**2. `find` takes minutes when one test wipes a table that many tests use.** This writes the suite:

    n = 20000
    print(f"""global db;setup;alloc r0, {4*n};store db, r0;set r2, 1;call fill;end
    func fill;l:;store r0[r1], r2;add r1, r1, 1;if r1 < {4*n} goto l;end
    test wipe;load r0, db;call fill;end""".replace(";", "\n"))
    for i in range(n):
        row = "".join(f"load r1, r0[{4*i+k}]\nadd r2, r2, r1\n" for k in range(4))
        print(f"test v{i}\nload r0, db\n{row}expect r2 == 4\nend")

There's one polluter, each small victim reads its own four words, and each order has two tests. That's
none of README.md's slower shapes, and `run` takes 0.1 s, so it should take seconds. `find --grouped`
took 130 s, or 32 s for 10,000 victims and 7 s for 5,000. Plain `find` also took 7 s for 5,000.

**3. An `--order` file that starts with a byte order mark is refused, with a misleading message.**
Take the suite `test a; end`, and `printf '\xef\xbb\xbfa\r\n' > order`, as some Windows tools write it.
`run --order order` should print `a passes`, since a suite with that mark is accepted. Both `run` and
`explain` exit with 2 and "there's no test named a", in which the mark can't be seen.

### For the owner to decide

README.md or NOTES.md allows these, but they could hurt a user.
- **A victim that fails before its cleanup can stop a whole merge.** `p` sets `x` and `y`. The first
  victim sets `busy`, checks `x` and clears `busy`. The other 299 check `busy` and then `y`. You get 300
  separate reports, though all fail in one order and pass in its control, and the 299 merge alone.
- **A merged `variable:` line can state a value that its victim never read.** `p` sets `x` and `mode`
  to 1. `a` sets `mode` to 2, and fails on `x` before putting it back. `b` checks `mode`. The report has
  "mode, changed from 0 to 1 ... by b", and then "b fails ... 2 == 0 is false".
- **A lazily built cache takes memory for each test.** If 100,000 tests share a table of 1,024 words
  that the first caller fills, `find` takes 7.5 GB and 6 s, where `run` takes 90 MB.
- **Two listed slow shapes are easy to meet.** 100,000 tests that each use three slots of a cache of 64
  take 35 s, though README.md also says "under a second" of a shared cache. If 2,000 tests add to a
  counter and one victim expects it below 1,000, `explain` takes 45 s, where `find` takes 0.1 s.
- **A polluted suite can get exit code 0, and one cause can hide another.** I saw both, within the
  limits that you've already accepted.

Two more slow shapes aren't listed, and may be the price of rules 1 and 5:
- The ticket's 100,000 tests, with 30 polluters of 300 victims, take 63 s if the victims fail by
  spinning on a lock until the default step limit.
- If 40,000 tests each write their own word of a table, and one test checks them all, `find` takes 50 s.

## 2027-01-08, a second review, at 5a5cd08

**Tried.** I looked where the first review didn't: at how short an order is, at the word that
`explain` names, and at edits that no test can see. 66,000 random suites with linked, shared and freed
blocks went through `find`, and 139,000 of their shuffled failures through `explain`. None crashed,
no test was blamed for a value that it set and put back, and an unused `alloc` changed nothing but
addresses and the count of orders. I didn't compare these with another machine. By hand I tried
counters that wrap, memory at high step limits, odd command lines, tests named like commands, and
other encodings. Times are on four cores, and `;` is a line break, as above.

### Bugs

**1. With a counter that wraps, the "short" order can be the whole suite, and takes minutes.** Each
test takes the next of ten slots, and the victim fails on the last slot. This writes the suite:

    n = 999
    print("""global slot;func log;load r0, slot;add r0, r0, 1;rem r0, r0, 10
    store slot, r0;end""".replace(";", "\n"))
    for i in range(n): print(f"test t{i}\ncall log\nend")
    print("test v\nload r0, slot\nexpect r0 < 9\nend")

Any nine tests and then `v` show the problem, so the order should have about ten. SPEC.md promises a
short order, and README.md gives `explain` under 3 s for 100,000 small tests that share a counter.

| n | Command | Tests in the printed order | Time |
|-|-|-|-|
| 999 | `find` | all 1,000 | 0.2 s |
| 999 | `explain SUITE v` | 250, with 248 `via:` lines | under 0.1 s |
| 39,999 | `find` | all 40,000 | 216 s |
| 99,989 | `explain SUITE v` | no answer | stopped after 9 minutes |
| 99,999 | `explain SUITE v` | 10, which is right | 0.2 s |

It depends on n, but isn't rare. Of 40 failing sizes from 2,000 to 10,000, `find` printed over 1,000
tests for 28, or for 6 with just three slots. These orders meet rule 6 and its claim, since no single
test can be dropped. README.md lists long orders as slow, but this suite doesn't need one.

**2. Private scratch blocks of different sizes make `find` take minutes on a clean suite.**

    n, sizes = 100000, 400
    print("""global cache;func get;load r0, cache;if r0 != 0 goto hit
    alloc r0, 1;store cache, r0;hit:;end""".replace(";", "\n"))
    for i in range(n): print(f"test t{i}\nalloc r1, {1 + i % sizes}\ncall get\nfree r1\nend")

Each test frees its scratch block and leaves the same one-word cache, so no test can tell their
leftovers apart. README.md gives "under a second, even if they all share a counter or a cache", and
its slow shape is for tests of which few "leave memory alike". `find` took 0.3 s with one size and 5 s
with 300. With 400 I stopped it after 4 minutes. With 1,000 I stopped it after 400 s, where `run`
takes 0.1 s.

**3. A `via:` line names a harmless counter, and the real leak appears nowhere.**

    global mode; global cache; global opened; global closed
    func io; load r0, opened; add r0, r0, 1; store opened, r0
    load r1, closed; add r1, r1, 1; store closed, r1; expect r0 == r1; end
    test sets_mode; store mode, 1; call io; end
    test warms_cache; load r2, mode; call io; store cache, r2; end
    test v; load r0, cache; expect r0 == 0; end

This is README.md's chain, with a helper that checks that each open was closed. `sets_mode` is needed
only because it leaks `mode`, and README.md says that a `via:` line shows why a test is needed. But
`explain SUITE v` never names `mode`, and prints:

    via:      sets_mode: closed, changed from 0 to 1 at line 11, read at line 9 by warms_cache

The two counters are equal after every test in every order, so they never fail one. The line meets
the letter of NOTES.md, but only as putting back `closed` alone gives `warms_cache` a new failure that
no real run has. The ticket for `explain` (41c9d60) says "not a harmless counter". With that helper
in the order `login logout v`, the line for `login` also names `closed`, where `find` names `session`.

### For the owner to decide

- **One test can take far more than the "about 8 GB" in NOTES.md.** At a tenth of the highest limit,
  a test that keeps adding to a global linked list took 3.8 GB in `run`. At a hundredth it took 0.4 GB
  there, and 1 GB in `find`. That points to 40 and 100 GB at the highest, which I didn't run.
- **Freed blocks still take memory.** If each of 100,000 tests frees a shared fixture of 256 words and
  fills a new one, `run` takes 1.3 GB and `find` 4.7 GB, though only one fixture is ever reachable.
- **`explain` can offer only an `alone:` line when leaving out one test would cure the victim.** `v`
  needs `login`, which needs `opens`, and which an earlier `breaks` spoils. If the suite is `opens
  breaks login v`, there's no cure, though `opens login v` passes. README.md's three cases allow that.
- **A merged report can name a variable that's the same in its order and its control.** `p` sets `mode`
  and `x` to 1. `a` sets `mode` and `buffer` to 1, and checks `x`. `b` checks that `mode` equals
  `buffer`, and then `x`. The report names `mode` "by b", though `b` reads 1 from it in both runs.
- **If `--order` is given twice, the first file is ignored without a word,** so a run can exit with 0
  and leave out its polluter.
- **A comment runs on past U+2028, U+0085 or a form feed,** and hides the instruction after it, as it
  once did past a lone CR. Some editors show those as line breaks.
