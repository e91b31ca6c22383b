# Quorum safe reboot coordinator

A simulated cluster of coordinators that approves rolling reboots through a replicated log.
SPEC.md has the brief, and NOTES.md the rules.
