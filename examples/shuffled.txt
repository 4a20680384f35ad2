sets_mode
pings
warms_cache
reads_cache
clears_mode
