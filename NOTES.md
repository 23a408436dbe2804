# Notes

## Open questions
- **Should marks outlive the process?** SPEC.md doesn't mention saving, so they're only kept in memory. No call lists a reader's marks, so a site that wants them after a restart has to record each call and replay it.
- **Who numbers the stories?** A cutoff needs them in order of publication, so the package does. A site that has ids of its own has to keep each story's number beside its id.
- **Is a new reader behind on everything?** We took it that they are: every story that isn't retired starts unread. A site that wants otherwise can mark everything as read for them.
- **What makes a table larger?** We took it to be either more bytes or room for more stories. So a set only leaves a narrow table for a wide one of the same capacity if a narrow one can't reach all its stories and its cutoff.
- **Should a cutoff be dropped once all its stories are retired?** It's kept, and still takes room. A reader who marked through story 1 and then opens three stories near 90,000 gets a wide table, though with story 1 retired they'd fit in their handle. Dropping it would cost a check on each touch.
- **Should a free table be used for a set of another size?** It isn't, until the narrow slab is full, and then only for the next size down. If 100,000 readers all grow to 200 stories together, the slabs take 101 MB for 51 MB of tables. Splitting and joining free tables would save that, and slow each move.
- **Might a reader try to slow the site down?** We took it that they won't, so the hash is fixed. One who opens just the 125,000 of 500,000 stories that collide makes their own marks take 4 µs, and the call that clears them out take 6 s. With 20,000 stories that call takes 10 ms. A secret seed would stop it, but the site would have to supply one.

## Rules that must always hold
1. Nothing that another reader does changes my marks.
2. A story is read or unread as I last marked it, whether alone or by marking everything. One that I never marked, such as one published after my cutoff, is unread.
3. My unread count is exactly the number of stories that are unread for me, including those that I marked unread after a cutoff.
4. A filtered page has just my unread stories, in the page's order.
5. A retired story is never counted or shown as unread, and is cleared out of my set the next time that it's touched.
6. My set moves to a larger table only if it still doesn't fit once retired stories are removed.
7. A set that's small enough for its eight-byte handle takes no other memory.

## Other rules
- Marking a retired story, or retiring it again, succeeds and has no effect, since it may have been retired while a page was open.
- `is_unread` and `set_usage` only look. They don't count as touching a set.
- A story that's on a page twice is in the filtered page twice.
- One unknown story makes a whole page fail. If the reader is unknown too, the failure names the reader.
- A cutoff never moves back. Marking through an older story only clears the unread marks up to that story.
- Readers can't be removed, so a number never passes to someone else. Marking everything as read frees a departed reader's table.
