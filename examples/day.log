# A fault that gets worse and is then repaired, and a blip on another link.
2026-01-05T08:00:00Z oslo-bergen/12 lost-checks      raised
2026-01-05T08:00:01Z oslo-bodø/3    mac-status       raised
2026-01-05T08:00:02Z oslo-bodø/3    mac-status       cleared
2026-01-05T08:01:00Z oslo-bergen/12 cross-connection raised
2026-01-05T08:05:00Z oslo-bergen/12 cross-connection cleared
2026-01-05T08:05:04Z oslo-bergen/12 lost-checks      cleared
