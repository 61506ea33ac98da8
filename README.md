# Winter League Scorebook Import

An HTTP service that replays uploaded baseball scorebooks and compares them with their box scores. SPEC.md describes it.
