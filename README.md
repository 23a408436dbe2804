# tinysets
Records which stories each reader has opened, for a news page with millions of readers who mostly open only a few. It gives exact unread counts, and filters a page of stories down to the unread ones. Everything is kept in memory.

Add it to your project with `stet add PATH/TO/tinysets acme/tinysets`, and then:

```stet
import acme/tinysets { ReadMarks }

fn main() {
  var marks = ReadMarks.new()
  ann = marks.add_reader()
  parking = marks.publish()
  pensions = marks.publish()

  marks.mark_all_read(ann)
  marks.mark_unread(ann, pensions)
  canteen = marks.publish()
  marks.retire(parking)

  unread = marks.filter_unread(ann, [canteen, pensions, parking])
  Console.print("{marks.unread_count(ann)} unread: {unread.map(story => Int(story))}")
}
```

That prints `2 unread: [3, 2]`. demo/main.stet is a longer example, which `stet build demo/main.stet -o tmp/demo && tmp/demo` builds and runs.

| Call | What it does |
|-|-|
| `add_reader()` | Returns a new `Reader`, who hasn't read anything. |
| `publish()` | Returns a new `Story`, which is unread for everyone. |
| `retire(story)` | Takes a story off the site for good. It's no longer unread for anyone. |
| `mark_read(reader, story)`, `mark_unread(reader, story)` | Marks one story. |
| `mark_all_read(reader)` | Marks everything that has been published so far. |
| `mark_read_through(reader, story)` | Marks a story and all the older ones. Give it the newest that the reader was shown, so that one published since stays unread. |
| `is_unread(reader, story)` | Asks about one story. |
| `unread_count(reader)` | Counts the reader's unread stories. |
| `filter_unread(reader, page)` | Returns the page's unread stories, in its order. |
| `set_usage(reader)`, `slab_bytes()` | Says how one set is stored, and how much memory all the tables take. |

Readers and stories are numbered from 1. Store one as `Int(story)`, and bring it back as `Story(n)`. A call fails with a `Problem` if it's given a number that hasn't been issued. There can be 4,294,967,295 stories, counting retired ones.

## How it works
- **A reader takes 16 bytes:** a set's eight-byte handle, a cutoff, and a note of how many retirements they've seen. Stories up to the cutoff are read, and later ones are unread. The set has the exceptions.
- **A small set lives in its handle,** where its members share 60 bits. That's room for six stories numbered below 2^10, five below 2^12, four below 2^15, three below 2^20, two below 2^30, or any one.
- **A larger set is a hash table** for 7, 13, 25, 49, … stories, in a slab that it shares with the other tables of that size. It's searched eight slots at a time. A set that shrinks moves back down, and its table goes to the next set that needs one. The slabs themselves never shrink.
- **Retiring a story visits no reader.** Marking, counting and filtering first clear the retired stories out of that reader's set, which is why they all edit the `ReadMarks`. A retired story's number is remembered in four bytes.

Apart from that clearing, marking or asking about one story takes constant time on average. So does a count, unless the reader has a cutoff. Then it scans their set, at about a nanosecond a story.

## Speed
bench/main.stet has 5 million readers open 25 million stories, out of 20,000, in a random order. These times are from a virtual machine on which one cache miss takes about 300 ns.

| | tinysets | A `Set` for each reader |
|-|-:|-:|
| Memory | 240 MB | 1,150 MB |
| Mark a story as read | 250 ns | 410 ns |
| Filter a page of 30 | 490 ns | 1,000 ns |
| Count | 80 ns | 27 ns |
| Count, after 2,000 stories are retired | 280 ns | 260 ns |
| Count, with a cutoff | 160 ns | |

To repeat them, run `stet build bench/main.stet -o tmp/bench`, and then `tmp/bench package` and `tmp/bench plain`.

## What's proved and what's tested
Proved, for calls that return:
- Retiring, marking, counting, filtering and `is_unread` are refused exactly when the reader or a story is unknown, and a refused call changes nothing.
- A handle gives back the table's place and size that were put in it.

Everything else is only tested, including all the rules in NOTES.md: that readers don't affect each other, that counts and pages are exact, and that a set only moves to a larger table when it doesn't fit without its retired stories. tests/model.tests checks those after random steps against a plain version, and test/millions.stet checks the counts and pages of two million readers. The handle, the table and the pool have tests of their own. Indexes and arithmetic that the compiler can't prove safe are checked at run time.
