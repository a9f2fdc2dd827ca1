# shrink
Reduces a binary file that triggers a bug, by removing whole structures while keeping its counts, offsets and alignment valid.
