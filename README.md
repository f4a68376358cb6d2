# callgate

A table-driven system call dispatcher that checks and copies arguments from simulated user memory.
SPEC.md says what it's for, and NOTES.md has the rules that it keeps.
