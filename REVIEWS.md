# Reviews

## 2027-01-08, of 2dac8e9
**No bug found.**

### What was tried
All of it ran in built programs that import the package.
- Ten million random calls by four readers, against a plain model and a second writer of FORMAT.md. The sites had from 10 to over 2^28 stories, with marks around each limit of a handle and a narrow table, and those of up to 2^20 were restarted along the way. Pages were empty, sorted either way, scattered or repeated, or had an unknown story. Every answer, refusal, set size and save agreed, and no table grew while it had the capacity.
- Marking, filtering and counting at story 4,294,967,295, and publishing one more.
- Pages of 4 million stories in six patterns, which took at most 0.31 s. Marking every nth story, for each n up to 5,000, and clearing them out, up to 3,000: none was slow. Marking a page of 30 took under 1 µs for a set of 1,000 or of 3 million.
- Every cut and every changed byte of a small save, which were all refused. With the check mended, each change was refused or loaded as a site that saves the same bytes.
- Both of README.md's examples. The restart one leaves a cut or empty file alone, saves through a link, and fails on a dangling one.

### For the owner to decide
README.md names the first three of these gaps, but not the others.
1. **After a crash, two people can get one reader number.** Save, add Ann, load that save and add Bo: both are reader 1, and a story that Bo opens is read for Ann. A site that keeps reader numbers in its own database gets no warning. Story numbers are issued again in the same way.
2. **One reader can hold up the site by opening stories that collide.** With the 125,001 of 500,000 that do, the count after they're retired took 8 s. With 250,000 of a million it took 32 s.
3. **A save of 21 bytes took 6.7 s to load, and the run took 4.7 GB.** It has 4,294,967,294 stories. Anyone can make its check, so this matters if saves can come from outside.
4. **`mark_read_through` can take longer than README.md says.** A reader has a cutoff of 1,000,000 and has opened the next 100,000 stories. Marking through the cutoff takes under 1 µs. After story 1 is marked unread and then read again it takes 1.5 ms, each time, though the set is the same and has nothing that old. With 3 million opened it takes 27 ms. The answers are right, and real sets are too small for it to hurt, so it isn't counted as a bug.
5. **Programs that share a save's file overwrite each other.** Twenty runs of the restart example at once all saved without an error, and left 7 readers. The package leaves the file to its caller, but people will copy the example.

## 2027-01-08, of d73aa32
**No bug found.** This review looked where the one above didn't: at memory, other kinds of build, and a full narrow slab.

### What was tried
- Two million random calls against a model that also predicts storage. A set was in its handle just when it fitted, and no table for 28 or more was under 2/7 full. After each of 4,200 loads, `slab_bytes` was exactly what the smallest tables take. Editing a copy of a site never changed the original.
- 300,000 saves with bytes changed, swapped, added or removed, and the check mended. The 23,455 that loaded saved the same bytes, and had exact counts.
- Story numbers that are zero, negative, 2^32 away from a real one or at an `Int`'s limits, in each place of a remembered front page, and the same numbers as readers. All were refused with the right message, and the save stayed the same.
- All of that in plain, development and release builds, without AVX-512, and as JavaScript and Wasm. They all agreed.
- A million random calls with all 512 MB of narrow tables taken, with tables freed and a restart along the way. Every answer was right, and the million other readers kept their marks. As Wasm this crashed node 22's own WASI, but passed with node's fast API calls off, or with another way to print.
- 64 tasks that took turns to mark, count and filter on one site behind a `locked port`. No answer was wrong.
- Pages of every nth of 100 million stories, for seven values of n from 6,765 to 86,400, three of them Fibonacci numbers. Marking, retiring and clearing one took at most 0.11 s.
- Thirty runs of the restart example on a 26 MB save, 11 of which were killed. The save stayed whole, and had the readers of the other 19. The example stops if the save is a folder.
- The demo and both benchmarks. The news page's slabs and save have the sizes in README.md. Most times were up to 1.8 times README.md's on this machine, and the small site's 2.3 times.

### For the owner to decide
No read mark or count is wrong in any of these. The first two are gaps that README.md or NOTES.md names. The last two go against their words, but cost under a kilobyte at sizes far beyond an intranet's, so they aren't counted as bugs.
1. **Free tables can take far more memory than the sets do.** 100,000 readers each mark a page of 1,500 new stories, and then each marks everything as read. They do the same with pages of 750, 375, 187, 93 and 46. The slabs grow every time, from 822 MB to 1,533 MB, though the last pages need 13 MB. Only a save and a load give it back.
2. **Retiring a whole archive takes quadratic time.** From the oldest, a million stories took 0.03 s, 10 million 2.5 s and 40 million 43 s.
3. **An old cutoff and one very new story don't fit in a handle.** Mark through story 100, and open story 268,435,456 (2^28). The set takes a table of 64 bytes, after a load too. README.md says that a handle holds "two of which the older is below 2^28", and that a cutoff takes the place of one. The proved rule, `fits_handle`, asks that the story be below 2^28, however old the cutoff is.
4. **A load can give a narrow table to a small set ahead of a larger one.** 1,048,576 readers each open 113 stories, so their narrow tables would take exactly 512 MB. A load makes one of them wide, as test/full_slab.stet expects, which takes 544 bytes more. Add a reader who has opened five, and the load gives them a narrow table, with that larger set still wide. NOTES.md says that the largest get the narrow tables.
