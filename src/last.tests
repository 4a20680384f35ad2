import ./finder { orders }

// Every other test that's tried last is a victim. The rest only fail once they have run themselves.
test "few tests or many are tried last with the same reports, and only victims get one" {
  count = each(1, max_whole_runs, max_whole_runs + 1, 2 * max_histories_held + 1)
  var tests = List<Text>(), expected = List<Text>(), globals = "global mode; global cache; global n"
  for at in 0..count {
    bump = if at % 3 == 0 { "" } else { "load r9, n; add r9, r9, 1; store n, r9" }
    if at % 2 == 0 {
      tests.push("test t{at}; {bump}; load r0, cache; expect r0 == 0; end")
      expected.push("sets warms t{at}")
    } else {
      globals.add("; global draft{at}; global sent{at}")
      tests.push("test t{at}; {bump}; load r0, sent{at}; expect r0 == 0; store draft{at}, 1; end")
      tests.push("test sends{at}; {bump}; load r0, draft{at}; store sent{at}, r0; end")
    }
  }

  tests.insert(0, "test sets; store mode, 1; end")
  tests.push("test warms; load r0, mode; store cache, r0; end")
  if each(false, true) {
    tests.reverse()
    expected.reverse()
  }

  expect orders("{globals}; {tests.join(";")}") == expected
}
