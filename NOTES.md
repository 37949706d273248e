# Notes

## Open questions
- **Should a reply that quotes nothing ever be guessed from its subject and date alone?** Here it
  isn't, however unusual the subject, since a wrong join is worse than a loose reply. The report
  lists each such reply.
- **Should senders' addresses be hidden for publishing?** The spec doesn't say, so they are shown as
  the archive has them.

## Rules that must always hold
1. Every message shows up exactly once, or is listed in the report, as skipped with a reason or as a
   true duplicate of one that is shown.
2. My original archives stay untouched.
3. Two unrelated posts are never joined just because they have the same title.
4. A link is called recorded only if a header says so. Any other link is marked as a guess.
5. Reading the files in a different order gives me the same threads.
6. Messages that say different things are never merged, even if they have the same ID.
7. Nothing over the size caps gets in, whatever Python hands over.
