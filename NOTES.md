# Notes

## Open questions
SPEC.md is a brief, so these were decided without the owner.

- **Is a work one file?** It's taken to be one, such as a package, with one checksum. A work that's kept as loose files has to be deposited file by file. Two works can't have the same checksum, since nothing would say which of them a renamed file is.
- **Does sharing pass along a chain?** If A shares a building with B, and B shares a tape robot with C, a work that's placed in all three counts one copy, even while B's is damaged. Otherwise losing B's copy would make the work look safer. A location where the work isn't placed links nothing.
- **How many copies are enough, and how recent is recent?** Each deposit record says how many. Recent is 90 days, unless the operator sets another period.
- **May a copy that wasn't verified recently be a repair source?** Only if its last report matched the deposit record and there's no healthy copy. The proposal then says `stale`.

## Rules that always hold
1. A file is declared missing only after a complete sweep fails to find it, under any name.
2. Copies that share a declared point of failure count as one.
3. A copy that disagrees with the deposit record is never proposed as a repair source.
4. A copy counts only if it was recently seen to match the deposit record.
5. Weeks of sweeping aren't lost: whatever the server has confirmed survives a dropped connection, a crash or a power failure.
6. A scanner speaks only for its own location, and can't change a deposit record.
