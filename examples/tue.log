# The repair of a fault that began in mon.log.
2026-01-13T03:00:00Z oslo-bergen/12 lost-checks cleared
