# Slowest of Many Calls

Works out a request's exact response-time distribution from a tree of service calls, and picks the
best moment to send a backup. SPEC.md has the brief, and NOTES.md the rules.
