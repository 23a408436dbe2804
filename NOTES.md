# Notes

## Open questions
There are none.

## Rules that must always hold
1. Nothing that another reader does changes my marks.
2. A story is read or unread as I last marked it, whether alone, on a page or by marking everything. One that I never marked, such as one published after my cutoff, is unread.
3. My unread count is exactly the number of stories that are unread for me, including those that I marked unread after a cutoff.
4. A filtered page has just my unread stories, in the page's order.
5. A retired story is never counted or shown as unread, and is cleared out of my set the next time that it's touched.
6. My set moves to a larger table only if it still doesn't fit once retired stories are removed.
7. A set that's small enough for its eight-byte handle takes no other memory.
8. A loaded site gives the same read marks, counts, pages, new numbers and refusals as the saved one would have, at once and after any further calls. Only the reports of memory may differ.
9. Whatever bytes I load, I get a refusal or a site that keeps all of these rules, and never a crash, unless a true save needs more memory than there is.
10. Saving changes nothing.
11. Marking a page gives the same read marks, counts, filtered pages and save as marking each of its stories as read in turn.
12. A page that's refused changes nothing.
13. A run of the restart example never loses what another has saved.
14. Once a site has been given my highest numbers, it never issues them or lower ones, and no reader's marks on its earlier stories have changed.

## Other rules
- Marking a retired story, or retiring it again, succeeds and has no effect, since it may have been retired while a page was open.
- `is_unread` and `set_usage` only look. They don't count as touching a set, and nor does `catch_up`.
- A story that's on a page twice is in the filtered page twice.
- One unknown story makes a whole page fail, whether it's filtered or marked, and the failure names the first. If the reader is unknown too, it names the reader.
- Marking a page moves a set at most once, even if it also clears out retired stories or unread marks. A set that moves goes to the smallest table that holds what the page leaves, or to its handle. One that already has room for what the page leaves doesn't grow.
- Marking an empty page touches the set, as filtering one does.
- Apart from moving the set and clearing out retired stories, marking a page takes time about in proportion to the page.
- A cutoff never moves back. Marking through an older story only clears the unread marks up to that story.
- Readers can't be removed, so a number never passes to someone else. Marking everything as read frees a departed reader's table.
- A set only leaves a narrow table for a wide one of the same capacity if a narrow one can't reach all its stories and its cutoff.
- A cutoff is kept when all its stories are retired, in a save too, and still takes room.
- A free table isn't split or joined for a set of another size, until the narrow slab is full. Then one can be halved.
- A save holds the numbers of readers and stories, the retired stories, and each reader's cutoff and exceptions, apart from those on retired stories. Its bytes depend on nothing else, and saving can't be refused.
- In a save, a reader who has never marked anything takes at most a byte, and a story that's neither retired nor marked takes none.
- A loaded set is in its handle if it fits, or else in a table of the least capacity that holds it, narrow if a new table would be. No free table is left over.
- If a load has no room for every set to be narrow, the largest get the narrow tables.
- Bytes load only if saving could have written them. Others are refused as not a save, as an unknown version or as damaged, in time and memory that are in proportion to their size.
- Saving and loading take time about in proportion to the readers, stories and marks, however many stories are retired.
