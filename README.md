# Splitting a coral species

A reef survey database that lumps and splits species names. It's an HTTP service on Postgres.
