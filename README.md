# The Age in the Barrel

An HTTP service on Postgres that tracks the mix of harvests in vinegar barrels, and plans draws that keep the product old enough.
