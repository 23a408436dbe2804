# Notes

## Open questions
- **Should marks outlive the process?** SPEC.md doesn't mention saving, so they're only kept in memory.
- **Who numbers the stories?** A cutoff needs them in order of publication, so the package does. A site that has ids of its own has to keep each story's number beside its id.
- **Is a new reader behind on everything?** We took it that they are: every story that isn't retired starts unread. A site that wants otherwise can mark everything as read for them.

## Rules that must always hold
1. Nothing that another reader does changes my marks.
2. A story is read or unread as I last marked it, whether alone or by marking everything. One that I never marked, such as one published after my cutoff, is unread.
3. My unread count is exactly the number of stories that are unread for me, including those that I marked unread after a cutoff.
4. A filtered page has just my unread stories, in the page's order.
5. A retired story is never counted or shown as unread, and is cleared out of my set the next time that it's touched.
6. My set moves to a larger table only if it still doesn't fit once retired stories are removed.
7. A set that's small enough for its eight-byte handle takes no other memory.
