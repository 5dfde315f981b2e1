# Shelter Repair Price Book

An HTTP service on Postgres that checks crews' claims for bus shelter repairs against a price book.
