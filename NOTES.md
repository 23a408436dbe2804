# Notes

## Rules that must always hold
1. Nothing that another reader does changes my marks.
2. A story is read or unread as I last marked it, whether alone, on a page or by marking everything. One that I never marked, such as one published after my cutoff, is unread.
3. My count is exactly the number of my unread stories, including those that I marked unread after a cutoff. A filtered page has just my unread stories, in the page's order.
4. A retired story is never counted or shown as unread, and is cleared out of my set the next time that it's touched.
5. My set takes no memory beyond its eight-byte handle if it fits there. It moves to a larger table only if it still doesn't fit once retired stories are removed.
6. Marking a page gives the same read marks, counts, filtered pages and save as marking each of its stories as read in turn. A page that's refused changes nothing.
7. Saving changes nothing. A loaded site gives the same read marks, counts, pages, new numbers and refusals as the saved one would have, at once and after any further calls. Only the reports of memory may differ.
8. Whatever bytes I load, I get a refusal or a site that keeps all of these rules, and never a crash, unless a true save needs more memory than there is.
9. A run of the restart example never loses what another has saved.
10. Once a site has been given my highest numbers, it never issues them or lower ones, and no reader's marks on its earlier stories have changed.

## Other rules
- Marking a retired story, or retiring it again, succeeds and has no effect, since it may have been retired while a page was open.
- Only marking, counting and filtering touch a set. They do so even if the page is empty.
- A story that's on a page twice is in the filtered page twice.
- A cutoff never moves back, so marking through an older story only clears the unread marks up to that story. It's kept when all its stories are retired, in a save too, and still takes room.
- In a save, a reader who has never marked anything takes at most a byte, and a story that's neither retired nor marked takes none.
