# tinysets
Records which stories each reader has opened, for a news page with millions of readers who mostly open only a few. It gives exact unread counts, and filters a page of stories down to the unread ones. Everything is kept in memory, and can be saved as bytes to outlast a restart.

Add it to your project with `stet add PATH/TO/tinysets acme/tinysets`, and then:

```stet
import acme/tinysets { ReadMarks }

fn main() {
  var marks = ReadMarks.new()
  ann = marks.add_reader()
  parking = marks.publish()
  pensions = marks.publish()

  marks.mark_all_read(ann)
  marks.mark_unread(ann, pensions)
  canteen = marks.publish()
  marks.retire(parking)

  unread = marks.filter_unread(ann, [canteen, pensions, parking])
  Console.print("{marks.unread_count(ann)} unread: {unread.map(story => Int(story))}")
}
```

That prints `2 unread: [3, 2]`. demo/main.stet is a longer example, which `stet build demo/main.stet -o tmp/demo && tmp/demo` builds and runs.

| Call | What it does |
|-|-|
| `add_reader()` | Returns a new `Reader`, who hasn't read anything. |
| `publish()` | Returns a new `Story`, which is unread for everyone. |
| `retire(story)` | Takes a story off the site for good. It's no longer unread for anyone. |
| `mark_read(reader, story)`, `mark_unread(reader, story)` | Marks one story. |
| `mark_page_read(reader, page)` | Marks just the page's stories as read, and doesn't move the cutoff. The page can be empty, in any order or have repeats. If it has an unknown story, none is marked. |
| `mark_all_read(reader)` | Marks everything that has been published so far. |
| `mark_read_through(reader, story)` | Marks a story and all the older ones. Give it the newest that the reader was shown, so that one published since stays unread. |
| `is_unread(reader, story)` | Asks about one story. |
| `unread_count(reader)` | Counts the reader's unread stories. |
| `filter_unread(reader, page)` | Returns the page's unread stories, in its order. |
| `set_usage(reader)`, `slab_bytes()` | Says how one set is stored, and how much memory all the tables take. |
| `save()` | Returns the whole site as bytes. It only looks, and can't fail. |
| `ReadMarks.load(bytes)` | Makes a new site from a save. |
| `catch_up(reader, story)` | Adds whichever readers and stories the site lacks, up to those two, as if they'd been added and published in turn. |

Readers and stories are numbered from 1. Store one as `Int(story)`, and bring it back as `Story(n)`. Apart from `catch_up`, a call fails with a `Problem` if it's given a number that hasn't been issued. There can be 4,294,967,295 stories, counting retired ones.

Readers are trusted not to attack the site, so the tables' hash is fixed. One who opens just the 125,000 of 500,000 stories that collide makes their own marks take 4 µs each, in a load too, and the call that clears them out take 6 s. With 20,000 stories that call takes 10 ms.

## Across a restart
You choose where a save is kept, and how often to make one. This is demo/restart.stet:

```stet
import file_details
import io
import acme/tinysets { ReadMarks }

// Waits until no other run has the save. The lock is on a file of its own, since saving replaces
// the save's. That's beside the save itself, so that a run which comes by a link waits too.
fn lock_save(file: Path) -> io.Lock { io.lock("{file_details.resolve_link(file)}.lock") }

fn open_site(file: Path) -> ReadMarks {
  bytes = io.read(file) catch e {
    // Beginning afresh for any other reason would soon overwrite everyone's marks.
    if e.reason is :missing { return ReadMarks.new() }
    fail e
  }

  ReadMarks.load(bytes)
}

fn main() {
  // This is held from before loading until the run ends, even if that's by being killed.
  _lock = lock_save("marks.save")
  var marks = open_site("marks.save")
  reader = marks.add_reader()
  marks.mark_read(reader, marks.publish())

  // This writes and syncs another file, and then renames it, so a crash leaves one whole save.
  io.save("marks.save", marks.save())
  Console.print("reader {Int(reader)} has {marks.unread_count(reader)} unread")
}
```

A run waits until any other that uses the same save has ended, and goes on from what that one saved. marks.save.lock stays behind, and keeps nobody out. Don't remove it while a run is going. The lock is your program's, so the package needs no grant or trust. If your package.stet has limits, write `may edit marks.save, marks.save.lock`, and if the save is a link, list the folder that it leads to as well.

Readers and stories keep their numbers, and new ones go on from the last. `load` fails with a `LoadProblem`, which stops that program before it can overwrite the file:

| Refusal | When |
|-|-|
| `:not_a_save` | The bytes don't start with a save's nine-byte signature, as when there are none. |
| `:unknown_version(n)` | The save has a format that this version of the package doesn't know. |
| `:damaged` | It's anything else that `save` couldn't have written. |

A save can't know which numbers were issued after it, so after a crash two people could get the same one. If you keep numbers anywhere else, give the loaded site the highest that you've handed out, before you add or publish anything:

```stet
var marks = open_site("marks.save")
marks.catch_up(Reader(highest_reader), Story(highest_story))  // These are from your own records.
```

New numbers go on from there. **Marks and retirements made since the save are still lost,** so the readers that it adds have read nothing, and the stories that it adds are unread for everyone. A number that's no higher than the site's own, even zero or less, adds none of that kind. A story number above 4,294,967,295 is refused with `:out_of_story_numbers`, and nothing changes. The call takes time and memory for each reader and story that it adds, and only memory limits the readers.

A save has the numbers of readers and stories, the retired stories, and each reader's cutoff and exceptions, apart from those on retired stories. Its bytes depend on nothing else, so two saves can be compared. FORMAT.md describes them. Their check is a CRC, which catches accidents but not forgery.

Loading puts each set in its handle, or else in the smallest table that holds it, and leaves no free table, so it gives back wasted memory. If narrow tables would take over 512 MB, the largest sets get them and the rest are wide, which can take more memory than before.

Saving and loading take time about in proportion to the readers, stories and marks. A refusal takes time and memory in proportion to the bytes. But a true save of 21 bytes can have four billion stories, which take 5 GB and 2 s to load.

## How it works
- **A reader takes eight bytes and two bits.** The bytes are a handle for their cutoff and their set. Stories up to the cutoff are read, and later ones are unread. The set has the exceptions.
- **A small set lives in its handle.** That has room for four stories numbered below 2^16 (if the oldest is below 45,056), three below 2^20, two of which the older is below 2^28, or any one. A cutoff takes the place of one story, and leaves room for two if all three are below 2^20, or else for one below 2^28.
- **A larger set is a hash table** for 7, 14, 28, 56, 112, 224, 384, 768, … stories, in a shared slab. It's searched eight slots at a time. Stories can fill seven eighths of a table's slots up to a capacity of 224, and three quarters beyond. A set moves back down once it's down to a quarter of the slots. The table that it leaves goes to the next set that needs one of that size and width. The slabs themselves never shrink.
- **A new table is narrow if it can be,** with two bytes a slot. It can then have up to 224 stories, which have to be numbered below about 2^26, and within about 50,000 of each other and of the cutoff. Any other is wide, with four bytes a slot and a 32-byte header. So is a new one once the narrow tables take 512 MB, unless one of its size or the next is free. A wide table stays wide until its set next moves.
- **Retiring a story visits no reader.** Marking, counting and filtering first clear the retired stories out of that reader's set, which is why they all edit the `ReadMarks`. Only the first of a run of calls for one reader has to look, apart from counting and marking a page.
- **Marking a page moves a set at most once,** straight to its handle or the smallest table that holds the result. Repeats, and stories that are read or retired, need no room. The retired stories and unread marks that the call clears out leave room for others.
- **A reader's two bits are in a directory** that's small enough to stay in the processor's cache. It says who has never marked anything, and which table to fetch along with a handle.
- **A page is filtered with bit masks** if it's sorted and has eight or more stories, all within 64 numbers. The page whose oldest story is newest is remembered, so after a count, filtering it is usually a comparison and a copy.

The stories take a little over a byte each, four more once they're retired, and 64 kB to begin with. Apart from clearing out retired stories, a count takes constant time on average, and so does marking or asking about one story. Apart from that and moving the set, `mark_page_read` takes time about in proportion to the page. Retiring a story updates fewer than 400 counters, however many stories there are, so retiring an archive takes time about in proportion to the number retired, in any order.

**`mark_read_through` can take time for the whole set, even if it changes nothing.** Apart from clearing out retired stories and moving the set, it takes time for each story number from the oldest that the set has held since it last moved, up to the one that it's given, or for the whole set if that's less. That oldest story needn't be in the set any longer. So for a reader who has a cutoff of 1,000,000 and has opened the next 100,000 stories, marking through the cutoff takes 30 ns, but it takes 1.7 ms after an old story is marked unread and then read again. Later calls don't go over the same numbers again, until another old story is marked unread. A narrow table is always read whole.

## Speed
bench/news.stet runs two years of a busy news page, with 5 million readers and 30 million visits. Each visit counts, filters a page of 30 and opens up to three stories. These times are from a virtual machine on which a cache miss takes about 160 ns. Most of a visit goes on waiting for one, and the times vary by a fifth with the machine's load.

| | A visit | Peak memory |
|-|-:|-:|
| 5 million readers | 200 ns | 68 MB |
| The same, with story numbers from 500,000 | 230 ns | 82 MB |
| 50,000 readers, whose marks stay in the cache | 90 ns | 2 MB |

After the first row's two years, the handles take 40 MB and the slabs 22 MB, and **the save takes 26 MB.** The loaded site's slabs take 13 MB.

| | Time | Peak memory, with the site and the save |
|-|-:|-:|
| Saving | 0.4 s | 95 MB |
| Loading, in a new process | 0.6 s | 98 MB |

bench/main.stet times each call by itself, after 5 million readers have opened 25 million stories, out of 20,000, in a random order.

| | tinysets | A `Set` for each reader |
|-|-:|-:|
| Memory | 150 MB | 1,150 MB |
| Mark a story as read | 130 ns | 180 ns |
| Filter a page of 30 | 130 ns | 500 ns |
| Count | 60 ns | 15 ns |
| Count, after 2,000 stories are retired | 80 ns | 100 ns |
| Count, with a cutoff | 120 ns | |

A count reads the whole of a narrow table, which takes about 70 ns for the largest.

Retiring every story takes 0.05 s for a million, 0.6 s for 10 million and 2.6 s for 40 million.

A new reader marks a page of 30 in 500 ns, or its stories one at a time in 900 ns.

To repeat these, run `stet build bench/news.stet -o tmp/news`, and then `tmp/news`, `tmp/news old-site` and `tmp/news small`. For the second table, run `tmp/news save tmp/news.save` and `tmp/news load tmp/news.save`. For the third, build bench/main.stet, and run it with `package` and with `plain`. Run that with `pages` to time marking a page, and build test/archive.stet to time retiring.

## What's proved and what's tested
Proved of the public calls, in any order and for any readers and stories:
- **Readers don't affect each other.** A call for one reader changes no other reader's answers, and doesn't change or move their set. No two sets share a table, and a free table isn't in use.
- **Each call changes just the answers that the table of calls says.** A new story is unread for everyone, a new reader has read nothing, and a retired story is never unread again.
- **Counts and pages are exact.** A count is the number of stories for which `is_unread` is true, including those marked unread after a cutoff. A filtered page has just those stories, in its order.
- **A set moves to a larger table only if it still doesn't fit once retired stories are removed.** A table is larger if it takes more bytes or has room for more stories. A set also doesn't fit a narrow table if its stories and cutoff are too far apart or too high for one.
- **Marking a page is like marking each of its stories as read in turn.** It leaves the same unread stories, and so the same counts and filtered pages, and the same cutoffs and save. It's refused just when filtering that page would be, with the same `Problem`.
- Marking a page moves a set at most once. The set ends with the capacity and width that it had, or else with the least capacity that holds it.
- **After `catch_up`, a site never issues those numbers or lower ones.** It gains just the readers and stories that it lacked, and no reader's answers on the earlier stories change. It has the same unread stories, cutoffs and save as if they'd been added and published in turn.
- A set that fits in its handle has no table. Marking, counting or filtering for a reader leaves no retired story in their set. `set_usage` gives a set's true size and capacity.
- A call on a site is refused exactly when its reader or a story is unknown, and its `Problem` names the unknown reader, or else the first unknown story that it was given. But `publish` and `catch_up` are refused exactly when they'd need a story number above 4,294,967,295. A refused call changes nothing.
- **A restart changes no answer,** apart from those of `set_usage` and `slab_bytes`. Every site's save loads, as a site with the same readers, stories, retirements and cutoffs, and the same stories unread for each reader. All of the above holds of any site that's loaded. Saving changes nothing.
- Two sites that are the same in those ways have the same save.
- **In a load, the largest sets get the narrow tables.** A set that could be narrow is only made wide if all 512 MB of narrow tables are in use, and no set that has one is smaller.
- **Bytes load only if `save` could have written them.** Saving the loaded site gives the same bytes back. A save that's cut short, has bytes added at its end or has one byte changed is refused, with the `LoadProblem` that's listed under "Across a restart".
- Every call comes to an end, and none panics, unless memory runs out. That includes loading any bytes at all.

Those claims are in tinysets.stet, proofs/catching_up.stet, proofs/pages.stet and proofs/restarts.stet. Their words are defined in rules.stet, sets/marks.stet, sets/storage.stet and saves/, and most lemmas are in the three proofs/ folders. `stet doc FILE --code` prints a file without its proofs. A program that imports the package can prove all of this again with `stet prove deps`, which takes about two minutes.

The proofs assume Stet's standard library. The claims about where a set is stored read its handle with the code's own functions, which are proved to give back what was put in.

Only tested:
- The words of a `Problem`'s or a `LoadProblem`'s message.
- That the format in the claims is the one in FORMAT.md, and so how large a save is. tests/version_1.save is kept so that later versions go on loading it.
- How much memory is used, beyond the rules above: that a new table is narrow if it can be, outside a load (a wide one of the same capacity takes over twice the bytes), that a table that's given up is used again, that a shrinking set moves to a smaller table, that a load makes the smallest tables and no free one, and what `slab_bytes` says.
- That calls don't take time for the whole of a large set, beyond what's said above (tests/large_sets.tests). That includes marking a page, whose time for a long page is only measured.
- That retiring and counting don't take time for a site's other stories (tests/large_sites.tests).
- That a refusal doesn't go by the counts that a save claims, and that a load doesn't take time for the later stories at each retired one. The other costs of saving and loading are only measured.
- That demo/restart.stet leaves a whole save after a power cut, that its runs take turns, and that a killed one lets the next in. slow/copied_example.sh, which is run by hand, checks that an importer needn't grant the package anything.
- That the masks, the front page and the directory's hints each recognize the cases that they're for. The answers are proved either way, and only the benchmarks would show that a call had stopped using one.

The tests also check the proved rules on running code. tests/model.tests compares random steps and restarts with a plain version, test/years.stet checks every answer in five years of a news page, test/millions.stet checks two million readers, test/long_page.stet marks a page of twelve million stories, test/two_years.stet restarts the benchmark's site, test/archive.stet times retiring 40 million stories, test/overlapping_runs.sh runs the restart example twenty times at once, test/exact_slab.stet loads exactly 512 MB of narrow tables, and test/full_slab.stet fills those and goes on.
