# Notes

## Open questions
- **Who may ask?** SPEC.md has no sign-in, so there is none. Anyone who can reach the port can use any job's name, or overstate its work to go first. It belongs on the center's own network.
- **Who holds a job to its permission?** The server can't see the storage. It trusts a job to write no faster, and for no longer, than it was told.

## Rules that must always hold
1. The saves that are approved at any moment never add up to more than the storage's bandwidth, even across a crash.
2. Sending a request again never books a second save.
3. Having more unsaved work never puts my job further back.
4. If my save can no longer finish before a shutdown, I'm told so, and I'm never told to start one that can't.
5. If my save is due, and there's room and time for it, and nobody with more at risk is waiting, I may save.
