global retries = 3
test fails_fast
  store retries, 0    # This is never put back, and both of the other tests read it.
end
test uploads
  load r0, retries
  expect r0 == 3
end
test downloads
  load r0, retries
  expect r0 > 0
end
