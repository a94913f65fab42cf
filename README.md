# Nested job progress broker

A TCP server that rolls workers' progress up a tree of tasks, and sends each watcher only the depth and fineness that it asked for.
