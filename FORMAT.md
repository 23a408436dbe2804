# The format of a save
This is version 1. A site has just one save, so two sites have the same readers, stories and marks exactly if their saves are equal.

| Part | How it's written |
|-|-|
| Signature | The nine bytes `74 69 6e 79 73 65 74 73 00`, which are `tinysets` and a zero |
| Version | One byte, `01` |
| The newest story, or 0 if there's none | A number, up to 4,294,967,295 |
| How many stories are retired | A number |
| The retired stories | A list of stories |
| How many readers there are | A number |
| Each reader's marks, starting with reader 1 | An entry each |
| Check | The CRC-32 of all the bytes before it, as in gzip, in four bytes with the lowest first |

- **A number** is an unsigned LEB128: seven bits in each byte, lowest first, with the top bit set if another byte follows. It takes as few bytes as it can.
- **A list of stories** starts with the oldest. Each is written as a number: how many stories were passed over since the one before, or since the start. So 2, 3, 7 is written as 1, 0, 3.
- **An entry** starts with a number: twice the count of the reader's exceptions, plus 1 if they have a cutoff. Then comes the cutoff, if there is one, as a list of one story. Last comes the list of exceptions. A reader with no marks is the single byte `00`.

No retired story, cutoff or exception is beyond the newest story, and no exception is on a retired story. A cutoff may be. Nothing comes between the last entry and the check.

## An example
There are three readers and six stories, of which 1 is retired. Reader 1 has opened 2 and 5. Reader 2 has marked through 4, marked 3 unread and opened 6.

```text
74 69 6e 79 73 65 74 73 00   the signature
01                           version 1
06                           six stories
01 00                        one is retired: 1
03                           three readers
04 01 02                     two exceptions: 2 and 5
05 03 02 02                  a cutoff of 4, and two exceptions: 3 and 6
00                           no marks
41 ac b7 a0                  the check
```
