# Notes

## Open questions
- **Should marks outlive the process?** SPEC.md doesn't mention saving, so they're only kept in memory.
- **Who numbers the stories?** A cutoff needs them in order of publication, so the package does. A site that has ids of its own has to keep each story's number beside its id.
- **Is a new reader behind on everything?** We took it that they are: every story that isn't retired starts unread. A site that wants otherwise can mark everything as read for them.
- **What makes a table larger?** We took it to be either more bytes or room for more stories. So a set only leaves a narrow table for a wide one of the same capacity if a narrow one can't reach all its stories and its cutoff.

## Rules that must always hold
1. Nothing that another reader does changes my marks.
2. A story is read or unread as I last marked it, whether alone or by marking everything. One that I never marked, such as one published after my cutoff, is unread.
3. My unread count is exactly the number of stories that are unread for me, including those that I marked unread after a cutoff.
4. A filtered page has just my unread stories, in the page's order.
5. A retired story is never counted or shown as unread, and is cleared out of my set the next time that it's touched.
6. My set moves to a larger table only if it still doesn't fit once retired stories are removed.
7. A set that's small enough for its eight-byte handle takes no other memory.

## Other rules
- Marking a retired story, or retiring it again, succeeds and has no effect, since it may have been retired while a page was open.
- `is_unread` and `set_usage` only look. They don't count as touching a set.
- A story that's on a page twice is in the filtered page twice.
- One unknown story makes a whole page fail. If the reader is unknown too, the failure names the reader.
- A cutoff never moves back. Marking through an older story only clears the unread marks up to that story.
- Readers can't be removed, so a number never passes to someone else. Marking everything as read frees a departed reader's table.
