# Bands, Burrows and Partners

An HTTP service on Postgres that follows a seabird colony's birds through replaced leg bands.
