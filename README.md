# Endless Pendulum Wave

Simulates a row of pendulums that small magnets keep in their shifting pattern. SPEC.md has the
brief, and NOTES.md the rules.
