# Two faults that run past midnight. tue.log has the repair of one.
2026-01-12T22:00:00Z oslo-bergen/12 lost-checks raised
2026-01-12T23:00:00Z oslo-bodø/3    mac-status  raised
