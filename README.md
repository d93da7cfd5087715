# Timed Entry Tour Planner

Picks and orders the stops of a walking tour. See SPEC.md.
