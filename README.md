# One Edition for Everyone

A bookshop's HTTP service that fills reading groups' orders from secondhand dealers, and keeps each group on one edition. Its data is in Postgres.
