# tinysets
This package records which stories each reader has opened, for a news page with millions of readers who mostly open only a few. It gives exact unread counts, and filters a page of stories down to the unread ones. Everything is kept in memory, and can be saved as bytes to outlast a restart.

With 5 million readers, it takes about 70 MB, and a visit that counts, filters and opens a few stories takes about 200 ns. Marking a page of 30 takes about 540 ns, or up to 840 ns on a busy machine. bench/README.md has all the measurements, and says how to repeat them.

## Using it
In your own project, run `stet add PATH/TO/tinysets acme/tinysets`. Save this as src/main.stet, and run it with `stet run src/main.stet`.

```stet
import acme/tinysets { ReadMarks }

fn main() {
  var marks = ReadMarks.new()
  ann = marks.add_reader()
  parking = marks.publish()
  pensions = marks.publish()

  marks.mark_all_read(ann)
  marks.mark_unread(ann, pensions)
  canteen = marks.publish()
  marks.retire(parking)

  unread = marks.filter_unread(ann, [canteen, pensions, parking])
  Console.print("{marks.unread_count(ann)} unread: {unread.map(story => Int(story))}")
}
```

That prints `2 unread: [3, 2]`. For a longer example, run `stet run demo/main.stet` in this folder.

| Call | What it does |
|-|-|
| `add_reader()` | Returns a new `Reader`, who hasn't read anything. |
| `publish()` | Returns a new `Story`, which is unread for everyone. |
| `retire(story)` | Takes a story off the site for good, so it's unread for nobody. |
| `mark_read(reader, story)`, `mark_unread(reader, story)` | Marks one story. |
| `mark_page_read(reader, page)` | Marks just the page's stories. It can be empty, in any order or have repeats. |
| `mark_all_read(reader)` | Marks everything that has been published so far. |
| `mark_read_through(reader, story)` | Marks a story and all the older ones. Give it the newest that the reader was shown. |
| `is_unread(reader, story)` | Asks about one story. |
| `unread_count(reader)` | Counts the reader's unread stories. |
| `filter_unread(reader, page)` | Returns the page's unread stories, in its order. |
| `set_usage(reader)`, `slab_bytes()` | Says how one set is stored, and how much memory all the tables take. |
| `save()`, `ReadMarks.load(bytes)` | Returns the whole site as bytes, and makes a new site from those. |
| `catch_up(reader, story)` | Adds whichever readers and stories the site lacks, up to those two numbers. |

Readers and stories are numbered from 1. Store one as `Int(story)`, and bring it back as `Story(n)`. Apart from `catch_up`, a call fails with a `Problem` if it's given a number that hasn't been issued.

## Across a restart
You choose where a save is kept, and how often to make one. Start by copying demo/restart.stet, which locks, loads, marks and saves, so that runs take turns and a crash leaves a whole save. Its lock file, marks.save.lock, stays behind and keeps nobody out, but don't remove it during a run. The lock is your program's, so the package needs no grant or trust. If your package.stet has limits, write `may edit marks.save, marks.save.lock`, and if the save is a link, list the folder that it leads to as well.

FORMAT.md describes a save. Saving can't fail, but `load` fails with `:not_a_save` if the bytes lack a save's signature, with `:unknown_version(n)` for a format that it doesn't know, and otherwise with `:damaged`.

A save can't know which numbers were issued after it, so after a crash two people could get the same one. If you keep numbers anywhere else, call `marks.catch_up(Reader(highest_reader), Story(highest_story))` with the highest that you've handed out, before you add or publish anything. A number that's no higher than the site's own adds nothing.

## How it works
Each reader has a *cutoff* and a *set* of exceptions. Stories up to the cutoff are read and later ones are unread, apart from those in the set. Only marking everything, or marking through a story, moves the cutoff.

A small set lives inside the reader's eight-byte *handle*. A larger one is a hash table in a shared array, called a *slab*. A table is *narrow* if it can be, with two bytes a slot. Otherwise it's *wide*, with four bytes a slot and a 32-byte header.

Retiring a story visits no reader. Marking, counting and filtering first clear the retired stories out of that reader's set, which is why they all edit the `ReadMarks`.

Start reading at tinysets.stet, which has the public calls and their claims. Their longer workings are in workings/, the handles and tables are in sets/, and the bytes of a save are in saves/. `stet doc FILE --code` prints a file without its proofs.

## Limits and costs
**Numbers**
- There can be 4,294,967,295 stories, counting retired ones. Only memory limits the readers, and they can't be removed. Marking everything as read frees a departed reader's table.
- A reader takes eight bytes and two bits. The stories take a little over a byte each, four more once they're retired, and 64 kB to begin with. `catch_up` takes time and memory for each one that it adds.

**Memory for sets**
- A handle holds four stories numbered below 2^16 (if the oldest is below 45,056), three below 2^20, two of which the older is below 2^28, or any one. Beside a cutoff, it holds two if all three numbers are below 2^20, or else one below 2^28.
- A table holds 7, 14, 28, 56, 112 or 224 stories, in seven eighths of its slots. Larger ones hold 384, 768, 1,536 and so on, in three quarters of theirs. A set moves back down once it fills just a quarter of its slots.
- A narrow table holds up to 224 stories, numbered below about 2^26, and within about 50,000 of each other and of the cutoff. Once narrow tables take 512 MB, a new table is wide, unless a narrow one of its size or the next is free. A wide table stays wide until its set next moves.
- **Free tables can come to take far more memory than the sets do, until a restart.** The slabs never shrink, and a free table waits for a set of its own size and width. It's never joined to another, and only a full narrow slab splits one. If 100,000 readers mark pages of 1,500, 750, 375, 187, 93 and 46 stories, and mark everything as read between those, the slabs take 1,533 MB for sets that need 13 MB.
- A load gives that memory back, since each set gets its handle or the smallest table that holds it, and no table is left free. But if narrow tables would take over 512 MB, the rest are wide, which can take more memory than before.

**Time**
- Apart from clearing out retired stories and moving a set, it takes constant time on average to count, or to mark or ask about one story. Marking a page takes time about in proportion to the page. A count reads the whole of a narrow table, which takes up to 70 ns.
- Retiring a story updates fewer than 400 counters, so retiring an archive takes time about in proportion to its size, in any order.
- **`mark_read_through` can take time for the whole set, even if it changes nothing.** It reads all of a narrow table. In a wide one, it takes time for each number from the oldest story that the set has held since it last moved, up to the one that it's given, or for the whole set if that's less. For a reader who has opened 100,000 stories after a cutoff of 1,000,000, marking through the cutoff takes 30 ns, but 1.7 ms after an old story is marked unread and then read again. Later calls are quick until that happens again.
- **The hash is fixed, so readers are trusted not to attack the site.** One who opens just the 125,000 of 500,000 stories that collide makes their own marks take 4 µs each, in a load too, and the call that clears them out take 6 s. With 20,000 stories that call takes 10 ms.

**Saves**
- **Marks and retirements made since the last save are lost in a crash,** even with `catch_up`.
- Saving and loading take time about in proportion to the readers, stories and marks, however many stories are retired. A refusal takes time and memory in proportion to the bytes. But a true save of 21 bytes can have four billion stories, which take 5 GB and 2 s to load.
- A save's check is a CRC, which catches accidents but not forgery.

## What's proved and what's tested
These rules are proved of the public calls, in any order and for any readers and stories.
- **Readers don't affect each other.** A call for one reader doesn't change another's answers or move their set. No two sets share a table, and a free table isn't in use.
- **Each call changes just the answers that the table of calls says,** and a retired story is never unread again.
- **Counts and pages are exact.** A count is the number of stories for which `is_unread` is true, including those marked unread after a cutoff. A filtered page has just those stories, in its order.
- **A set moves to a larger table only if it still doesn't fit once retired stories are removed.** A table is larger if it takes more bytes or holds more stories, and a set doesn't fit a narrow one that can't reach all its stories and its cutoff.
- A set that fits in its handle has no table. Marking, counting or filtering leaves no retired story in that reader's set, and `set_usage` gives its true size and capacity.
- **Marking a page is like marking each of its stories in turn.** It leaves the same unread stories, cutoffs and save, and is refused just as filtering that page would be. It moves the set at most once, and the set ends with the capacity and width that it had, or else with the least capacity that holds it.
- **After `catch_up`, a site never issues those numbers or lower ones.** It has the same unread stories, cutoffs and save as if what it lacked had been added and published in turn, and no reader's answers on the earlier stories change.
- **A refused call changes nothing.** `publish` and `catch_up` are refused exactly when they'd need a story number above 4,294,967,295. Any other call on a site is refused exactly when its reader or a story is unknown, and its `Problem` names the reader, or else the first unknown story.
- **A restart changes no answer,** apart from those of `set_usage` and `slab_bytes`. Saving changes nothing, and every save loads, as a site with the same readers, stories, retirements, cutoffs and unread stories. Two sites that are the same in those ways have the same save. All of these rules hold of a loaded site.
- **Bytes load only if `save` could have written them.** A save that's cut short, has bytes added at its end or has one byte changed is refused, as "Across a restart" says.
- In a load, a set that could be narrow is only made wide if all 512 MB of narrow tables are in use, and no set that has one is smaller.
- Every call comes to an end, and none panics, unless memory runs out. That includes loading any bytes at all.

The claims are in tinysets.stet and proofs/, and rules.stet defines most of their words. An importer can prove them again with `stet prove deps`, which takes about two minutes. The proofs assume Stet's standard library. The claims about where a set is stored read its handle with the code's own functions, which are proved to give back what was put in.

These things are only tested.
- The messages of a `Problem` and a `LoadProblem` have the right words.
- The format in the claims is the one in FORMAT.md, which decides how large a save is. tests/version_1.save goes on loading.
- A new table is narrow if it can be, outside a load. A free table is used again, a shrinking set moves down, a load makes the smallest tables and no free one, and `slab_bytes` is right.
- Calls don't take time for the whole of a large set, or for a site's other stories, beyond what's said above. A load doesn't slow down for each retired story, and a refusal doesn't go by the counts that a save claims. The other costs are only measured.
- Runs of demo/restart.stet take turns, a killed one lets the next in, and a power cut leaves a whole save.
- An importer needn't grant the package anything. Run slow/copied_example.sh by hand to check that.
- The shortcuts in window.stet, front_page.stet and directory.stet recognize the cases that they're for. The answers are proved either way, so only the benchmarks would show that a call had stopped using one.

The tests also check the proved rules on running code. tests/model.tests compares random steps and restarts with a plain version, and the scripts in test/ run sites with millions of readers and stories. To check a change, run `stet prove --thorough` and then `stet test --thorough --scripts`.
