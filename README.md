# Relief drivers for diversions

An HTTP service on Postgres that finds drivers who know every section of a diverted train's route.
