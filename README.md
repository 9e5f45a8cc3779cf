# Live Bulletin Running Order
A TCP server that mirrors a news bulletin's running order, and times each region's version to rejoin
the national broadcast at the same second.
