# Reviews

## 2027-01-08, after bars of rest (5ec5af7)
One small bug was found. The cases below begin with these lines, and `<NBSP>` stands for U+00A0:

    transpose G to A
    voice s comfortable C4-E5 outer A3-A5
    voice a comfortable A3-B4 outer G3-D5

### What I tried on the built server
- 2,000 random pieces of up to three voices, against a reader of my own. They had remote keys, changes of
  key and time, pickups, chords, halves, ties, skipped bars and 13,000 `rest` lines. Every pitch, mark, bar
  number and total agreed, and each suggested key gave the same strain when I asked for it.
- `rest` with odd numbers and names, from a pickup, through changes and after ties. Lyrics that resemble
  music, unusual spaces and line endings, lines of 4,095 to 4,097 bytes, and replies sent back in.
- 64 voices, 63 with 4,050-byte names, 10,000 changes and 20 million bars of rest, in one piece (0.9 s).
  The same piece 20,000 times on one connection, and an error in the middle of a megabyte.
- Eight members at once, a full server, a restart during a piece, and the one- and ten-minute limits.

### Bug
**1. A no-break space after a misplaced tie loses the warning, and the next note is a semitone out.**

    s: G#5/1=la~<NBSP>     bar 1 s: !A#5/1=la~<NBSP> | too-high
    s: G5/1                bar 2 s: A5/1 | high-passage:1-2

Bar 1 should be skipped with "the ~ goes before the =", as it is when that space is an ordinary one.
README.md says that a lyric runs up to the next space, that a no-break space can join two of its words, and
that one that ends with `~` skips the bar. This space joins nothing, and the member can't see it. The reply
looks tied, but the held note comes back as `A5` and not `!A#5`, and the summary says `skipped:0`. It takes
two slips at once, so it should be rare.

### For the owner to decide
The program does what README.md or NOTES.md says in each of these, but a member could be hurt.
1. **A tie into `rest` gets two lines, where the ticket says one.** After `s: G4/1~`, `rest s 4` gets
   `skipped 2 s: G4 is tied to a rest` and `bars 3-5 s: rest`. This is the open question in NOTES.md.
2. **A lyric can swallow part of a chord, with no warning.** `s: G4/1=la+B5/1=la` gets `A4/1=la+B5/1=la |`.
   The B5 isn't moved or marked, though it would be `!C6`, and the bar isn't even short.
3. **A lyric can also swallow a tie before a hyphen or a comma.** With `s: G#5/1=lau~-`, the next bar goes
   wrong just as in the bug above.
4. **A kinder key can put a note out of another voice's reach.** `s: A5/2 A5/2` and `a: F3/1` get
   `kinder G to D down | unreachable:1 …`. That one is the altos', who had none, and the line doesn't say so.

You have settled these already, and they still hold:

5. **A skipped bar can make the next one wrong.** `s: H4/2 G#5/2~` is skipped, and `s: G5/1` then gets
   `A5/1 |`. With B for H it gets `!A#5/1 | too-high`. Nothing says to check the second bar too.
6. **Suggestions leave out skipped bars.** `s: A5/1` and `s: H3/2 A3/2` get `kinder G to D down |
   unreachable:0 …`, which puts both skipped notes out of reach. A mistyped rest, `R/1`, also joins two high
   bars into a passage.
7. **An Estonian B, in a part with no H, isn't noticed.** In `transpose C to D`, a `B4` that was meant as
   B flat comes back as a C sharp.

README.md doesn't give one limit of the server library: a client that leaves its replies backed up for a
minute is cut off, even if it sent under a megabyte. I sent 120,000 bars, waited 150 seconds, and got 7,345
and a reset.

## 2027-01-08, a second look at the same code (a6c107f)
No new bug was found. The cases below begin with the same three lines as those above.

The bug above is still there. It also happens when a zero-width space (U+200B), a word joiner, a soft hyphen
or a byte order mark follows the `~`. None of those counts as a space, so try them with the fix.

### What I tried on the built server
- All 2,646 `transpose` requests, each with all 42 `key` lines, against a model of my own. Every distance,
  direction, key name and signature agreed.
- The order and spelling of all three suggestions, in 44,100 pieces with a change of key. All agreed.
- The three examples cut short at every byte, and 30,000 damaged copies. None crashed, and no cut file got a
  wrong summary. A piece inside another, a voice called `end`, `s:` or `:`, and first lines that have a path
  or a URL.
- Every place of a 32 MB to 1 GB server taken by a member who sends nearly a megabyte before reading, through
  4 KB socket buffers. I did that with plain bars, the largest piece, and a mistake halfway. Each got just what
  they'd get alone, and 3,000 reset connections cost the server no place.
- 15 MB from a slow reader, 30 million comments, and 300 million bars of rest (15 s). Either of the last two
  delayed the others by under 0.05 s. Thirty who each sent 20 million bars of rest delayed a newcomer by 5 s.

### For the owner to decide
Nothing in README.md or NOTES.md rules these out, but a member could be hurt.
1. **A rest that isn't split makes another voice wrong, with no warning.** Say that the score changes to F at
   bar 2, and the sopranos come in at bar 3. After `rest s 2`, `key F`, `s: B4/1` and `a: D4/1`, the altos'
   `a: B4/1` comes back as `C5/1` in A, which is C sharp. It should be C natural, as it is when the rest is
   split. The ticket asks for the split, but README.md doesn't say what leaving it out costs. If the member
   repeats `key F` for the altos, as they may, that disagrees with the fixed bar and is an error.
2. **README.md's own command gets no summary for a file without a last line ending,** which many editors
   save. With examples/laul.txt less its last byte, the bars come back, and a minute later
   `error: nothing arrived for too long`. Only NOTES.md says why.
3. **A no-break space hides a note that's written with H.** `s: G4/2=la<NBSP>H5/2` gets
   `A4/2=la<NBSP>H5/2 | short:1/2`. The second note isn't moved or marked, though it would be `!C6`, and
   `short` is the only sign. With B for H, or with an ordinary space, the bar is skipped with a reason.
4. **An empty bar isn't a break.** `s: F5/1`, `s:` and `s: F5/1` get `high-passage:1-3`, and `long-high:2`
   then counts against that key. The empty bar does get `short:1`. With `r/1` there's no passage.
5. **A line that looks harmless can end the piece.** One with only a no-break space, as from a web page, gets
   an error and closes the connection. So does the comment `# Õhtu` in Windows-1257.

NOTES.md says that a line which stays unfinished for a minute gets an error. It's really a minute of silence
within a line: one that I sent in three parts over 80 seconds was answered. That hurts no member.
