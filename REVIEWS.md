# Reviews

## 2027-01-08, at fff20ae

**Tried.** 92,000 random suites of 3 to 70 tests went through the built program, against a separate
machine written for this review. That checked printed outcomes, missed pairs, tests tried last, that
`--grouped` shows each dependency once, and `explain`'s cures. All agreed. By hand I tried victims
that disturb each other, odd names, numbers and bytes, empty files, pipes, links, a full disk, and
about ten shapes of large suite. Times are on four cores. In the suites below, `;` is a line break.

### Bugs

**1. An unused `alloc` in the polluter makes `--grouped` name the wrong variable, or merge nothing.**

    global x; global config
    setup; alloc r0, 1; store config, r0; end
    test p; alloc r9, 1; store config, 0; store x, 1; end
    test a; alloc r1, 1; store config, r1; load r0, x; expect r0 == 0; end
    test b; load r0, config; load r1, r0[0]; load r0, x; expect r0 == 0; end

`a` gives `config` its own new block in both the order and the control. That erases `p`'s change, so
by NOTES.md `b` keeps its own report, as it does if `alloc r9, 1` is deleted. Instead `find --grouped`
prints the order `p a b`, with this line:

    variable: config, changed from pointer@2 to 0 at line 9, read at line 19 by b

In that order `b` reads a good pointer at line 19, and fails only because of `x`.

    global config
    setup; alloc r0, 1; store config, r0; end
    test p; alloc r9, 1; store config, 0; end
    test a; load r0, config; alloc r1, 1; store config, r1; free r0; end
    test b; load r0, config; load r1, r0[0]; end
    test c; load r0, config; load r1, r0[0]; end

Here NOTES.md says to try again without `a`, which erases the change, and so to merge `p b c`. It
does that if `alloc r9, 1` is deleted. Instead it merges nothing. With 299 tests like `b`, that one
line turns 2 reports into 300, though no test can see the block.

**2. `find` takes minutes when one test wipes a table that many tests use.** This writes the suite:

    n = 20000
    print(f"""global db;setup;alloc r0, {4*n};store db, r0;set r2, 1;call fill;end
    func fill;l:;store r0[r1], r2;add r1, r1, 1;if r1 < {4*n} goto l;end
    test wipe;load r0, db;call fill;end""".replace(";", "\n"))
    for i in range(n):
        row = "".join(f"load r1, r0[{4*i+k}]\nadd r2, r2, r1\n" for k in range(4))
        print(f"test v{i}\nload r0, db\n{row}expect r2 == 4\nend")

There's one polluter, each small victim reads its own four words, and each order has two tests. That's
none of README.md's slower shapes, and `run` takes 0.1 s, so it should take seconds. `find --grouped`
took 130 s, or 32 s for 10,000 victims and 7 s for 5,000. Plain `find` also took 7 s for 5,000.

**3. An `--order` file that starts with a byte order mark is refused, with a misleading message.**
Take the suite `test a; end`, and `printf '\xef\xbb\xbfa\r\n' > order`, as some Windows tools write it.
`run --order order` should print `a passes`, since a suite with that mark is accepted. Both `run` and
`explain` exit with 2 and "there's no test named a", in which the mark can't be seen.

### For the owner to decide

README.md or NOTES.md allows these, but they could hurt a user.
- **A victim that fails before its cleanup can stop a whole merge.** `p` sets `x` and `y`. The first
  victim sets `busy`, checks `x` and clears `busy`. The other 299 check `busy` and then `y`. You get 300
  separate reports, though all fail in one order and pass in its control, and the 299 merge alone.
- **A merged `variable:` line can state a value that its victim never read.** `p` sets `x` and `mode`
  to 1. `a` sets `mode` to 2, and fails on `x` before putting it back. `b` checks `mode`. The report has
  "mode, changed from 0 to 1 ... by b", and then "b fails ... 2 == 0 is false".
- **A lazily built cache takes memory for each test.** If 100,000 tests share a table of 1,024 words
  that the first caller fills, `find` takes 7.5 GB and 6 s, where `run` takes 90 MB.
- **Two listed slow shapes are easy to meet.** 100,000 tests that each use three slots of a cache of 64
  take 35 s, though README.md also says "under a second" of a shared cache. If 2,000 tests add to a
  counter and one victim expects it below 1,000, `explain` takes 45 s, where `find` takes 0.1 s.
- **A polluted suite can get exit code 0, and one cause can hide another.** I saw both, within the
  limits that you've already accepted.

Two more slow shapes aren't listed, and may be the price of rules 1 and 5:
- The ticket's 100,000 tests, with 30 polluters of 300 victims, take 63 s if the victims fail by
  spinning on a lock until the default step limit.
- If 40,000 tests each write their own word of a table, and one test checks them all, `find` takes 50 s.
