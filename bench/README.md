# Benchmarks
These times are from a virtual machine on which a cache miss takes about 160 ns. They vary by a fifth with the machine's load, and by half or more when it's busy. To compare two builds, run them in turn, or use `stet profile OLD NEW`. Run every command from the project's folder.

## A busy news page
bench/news.stet runs two years of a news page, with 5 million readers and 30 million visits. Each visit counts, filters a page of 30 and opens up to three stories. Most of its time goes on waiting for a cache miss. Build it with `stet build bench/news.stet -o tmp/news`.

| Command | What it times | Time | Peak memory |
|-|-|-:|-:|
| `tmp/news` | A visit | 200 ns | 68 MB |
| `tmp/news old-site` | A visit, with story numbers from 500,000 | 230 ns | 82 MB |
| `tmp/news small` | A visit, with 50,000 readers, whose marks stay in the cache | 90 ns | 2 MB |
| `tmp/news save tmp/news.save` | Saving the first row's site | 0.4 s | 95 MB |
| `tmp/news load tmp/news.save` | Loading that save, in a new process | 0.6 s | 98 MB |

After the first row's two years, the handles take 40 MB and the slabs 22 MB, and the save takes 26 MB. The loaded site's slabs take 13 MB.

## Each call by itself
Build bench/main.stet with `stet build bench/main.stet -o tmp/bench`. It has four runs.

`tmp/bench package` times each call after 5 million readers have opened 25 million stories, out of 20,000, in a random order. `tmp/bench plain` does the same with a `Set` for each reader.

| | `package` | `plain` |
|-|-:|-:|
| Memory | 150 MB | 1,150 MB |
| Mark a story as read | 130 ns | 180 ns |
| Filter a page of 30 | 130 ns | 500 ns |
| Count | 60 ns | 15 ns |
| Count, after 2,000 stories are retired | 80 ns | 100 ns |
| Count, with a cutoff | 120 ns | |

`tmp/bench pages` has new readers mark a page of 30. Over 17 runs, that took from 500 to 840 ns, with a median of 540 ns. Marking the same stories one at a time took from 800 to 1,190 ns, with a median of 860 ns.

`tmp/bench one-reader` tries the other extreme, which is one reader who has a cutoff and 10 million stories in their set. Marking a story as unread takes about 80 ns, and a count about 50 ns. Retiring one of those stories and then marking another takes about 220 ns.

## Retiring an archive
Build and run test/archive.stet to time retiring every story of a site. That takes about 0.25 s for 10 million stories, and 0.9 s for 40 million.
