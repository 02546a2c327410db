# Two Listings, One Hotel

A travel catalog that merges duplicate hotels and pairs up their room types. It's an HTTP service on Postgres, written in Stet.
