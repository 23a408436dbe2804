# Reviews

## 2027-01-08, of 2dac8e9
**No bug found.**

### What was tried
All of it ran in built programs that import the package.
- Ten million random calls by four readers, against a plain model and a second writer of FORMAT.md. The sites had from 10 to over 2^28 stories, with marks around each limit of a handle and a narrow table, and those of up to 2^20 were restarted along the way. Pages were empty, sorted either way, scattered or repeated, or had an unknown story. Every answer, refusal, set size and save agreed, and no table grew while it had the capacity.
- Marking, filtering and counting at story 4,294,967,295, and publishing one more.
- Pages of 4 million stories in six patterns, which took at most 0.31 s. Marking every nth story, for each n up to 5,000, and clearing them out, up to 3,000: none was slow. Marking a page of 30 took under 1 µs for a set of 1,000 or of 3 million.
- Every cut and every changed byte of a small save, which were all refused. With the check mended, each change was refused or loaded as a site that saves the same bytes.
- Both of README.md's examples. The restart one leaves a cut or empty file alone, saves through a link, and fails on a dangling one.

### For the owner to decide
README.md names the first three of these gaps, but not the others.
1. **After a crash, two people can get one reader number.** Save, add Ann, load that save and add Bo: both are reader 1, and a story that Bo opens is read for Ann. A site that keeps reader numbers in its own database gets no warning. Story numbers are issued again in the same way.
2. **One reader can hold up the site by opening stories that collide.** With the 125,001 of 500,000 that do, the count after they're retired took 8 s. With 250,000 of a million it took 32 s.
3. **A save of 21 bytes took 6.7 s to load, and the run took 4.7 GB.** It has 4,294,967,294 stories. Anyone can make its check, so this matters if saves can come from outside.
4. **`mark_read_through` can take longer than README.md says.** A reader has a cutoff of 1,000,000 and has opened the next 100,000 stories. Marking through the cutoff takes under 1 µs. After story 1 is marked unread and then read again it takes 1.5 ms, each time, though the set is the same and has nothing that old. With 3 million opened it takes 27 ms. The answers are right, and real sets are too small for it to hurt, so it isn't counted as a bug.
5. **Programs that share a save's file overwrite each other.** Twenty runs of the restart example at once all saved without an error, and left 7 readers. The package leaves the file to its caller, but people will copy the example.
