global requests
global mode
global cache
func count_request
  load r15, requests
  add r15, r15, 1
  store requests, r15
end
test sets_mode
  store mode, 1       # This is never put back.
  call count_request
end
test clears_mode
  store mode, 0
end
test warms_cache
  load r0, mode
  store cache, r0     # This passes the mode on, so it only does harm after sets_mode.
  call count_request
end
test reads_cache
  load r0, cache
  call count_request
  expect r0 == 0
end
test pings
  call count_request
end
