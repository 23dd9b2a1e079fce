# Mirrors Meet Again
A TCP server that keeps one copy of a mirrored volume, and reunites it with the other after an outage.
