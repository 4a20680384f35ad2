# A shop's tests, several of which don't clean up.
global retries = 3
global requests
global config
global session

setup
  alloc r0, 2         # The config has a tax rate and a discount.
  store r0[0], 20
  store config, r0
end

func count_request
  load r15, requests
  add r15, r15, 1
  store requests, r15
end

test fails_fast
  call count_request
  store retries, 0    # This is never put back.
end

test retries_patiently
  load r0, retries
  store retries, 10
  store retries, r0   # This is put back, so it isn't blamed.
end

test retries_by_default
  call count_request  # This reads a leftover that does no harm.
  load r0, retries
  expect r0 == 3
end

test charges_tax
  load r0, config
  load r1, r0[0]
  expect r1 == 20
end

test exports_are_tax_free
  call count_request
  load r0, config
  store r0[0], 0      # It runs after its victim, so the suite's own order hides this.
end

test logs_in
  alloc r0, 1
  store r0[0], 42
  store session, r0
end

test shows_profile
  load r0, session    # This only works after logs_in.
  load r1, r0[0]
  expect r1 == 42
end
