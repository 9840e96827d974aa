# stalls

Finds the pauses that come from held-back small writes (Nagle's algorithm) meeting delayed
acknowledgments.
