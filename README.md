# Copies of the Committee

A TCP server for a hidden-role game, which players reach with a plain line-by-line client.
