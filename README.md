# Choir Parts in New Keys

This program helps a song festival's repertoire committee to fit a piece to a children's or amateur choir.
A member of the committee sends it a new key, the range of each voice, and then the music, bar by bar, as
plain text. Each bar comes back in the new key, with the right accidentals, and with marks where it's out of
a voice's reach, stays high for too long, or has the wrong length. At the end, the program suggests keys that
would be kinder to the choir.

It's a TCP server, which several members can use at once. It saves nothing, and has no sign-in or encryption.

## Fitting a piece to a choir
Build the server and start it, from the top of this project:

    stet build
    tmp/main --listen 127.0.0.1:8080

Then send it a piece. Any TCP client will do. This command is for bash, in another terminal in the same folder:

    exec 3<>/dev/tcp/127.0.0.1/8080; { cat examples/laul.txt; echo; } >&3; sed '/^done$/q' <&3

The `echo` ends the file's last line, in case your editor didn't. The command sends this:

```
# A made-up tune for two voices of a children's choir.
transpose G to Bb
voice soprano comfortable C4-D5 outer A3-G5
voice alto comfortable A3-B4 outer G3-D5
time 3/4
pickup 1/4
soprano: G4/4=Mu
alto: D4/4=Mu
soprano: D5/4.=lau- C#5/8=lu- C5/4=ke
alto: G4/4.=lau- E4/8=lu- F4/4=ke
soprano: E5/2=len- F5/4=dab
alto: G4/4=len- Fn4/4 Eb4/4=dab
soprano: D5/2.=taas
alto: D4/2=taas r/4
end
```

and prints:

```
moving up 3 semitones
key Bb (Bb Eb)
ok
ok
ok
ok
bar 0 soprano: B4/4=Mu |
bar 0 alto: F4/4=Mu |
bar 1 soprano: F5/4.=lau- En5/8=lu- E5/4=ke |
bar 1 alto: B4/4.=lau- G4/8=lu- A4/4=ke |
bar 2 soprano: G5/2=len- !A5/4=dab | too-high
bar 2 alto: B4/4=len- Ab4/4 Gb4/4=dab |
bar 3 soprano: F5/2.=taas | high-passage:1-3
bar 3 alto: F4/2=taas r/4 |
part soprano: bars:4 skipped:0 wrong-length:0 | unreachable:1 long-high:9/4 uncomfortable:9/4
part alto: bars:4 skipped:0 wrong-length:0 | unreachable:0 long-high:0 uncomfortable:0
asked G to Bb up | unreachable:1 long-high:9/4 uncomfortable:9/4
kinder G to Eb down | unreachable:0 long-high:0 uncomfortable:0
kinder G to D down | unreachable:0 long-high:0 uncomfortable:0
kinder G to F down | unreachable:0 long-high:0 uncomfortable:1/4
done
```

In B flat, the sopranos can't reach the `!A5` in bar 2, and bars 1 to 3 keep them above their comfortable range
for too long. The first `kinder` line says that E flat has neither problem. To get the parts in that key, change
the file's `transpose` line to `transpose G to Eb down`, and send it again.

The sections below describe all that you can send, and [the last](#whats-proved-and-whats-only-tested) says how
far you can rely on the replies. NOTES.md has the finer rules, and AGENTS.md is for programmers.

## Commands
Each command is a line of UTF-8. Blank lines, and lines that begin with `#`, get no reply. A line is blank if it
would be with ordinary spaces in place of its no-break and other unusual ones (Unicode's category Zs). In any
other line, an unusual space is part of a word. Every line counts toward the line numbers in errors.

| Send | To |
|-|-|
| `transpose G to Bb` | Begin a piece. Keys are like `G`, `Bb` and `F#m`, and both must be major or both minor. It moves the nearer way, or down for a tritone. Add `up` or `down` to choose, so that `G to G up` is an octave. The reply gives the new key's signature. |
| `voice NAME comfortable C4-D5 outer A3-G5` | Add a voice. The ends are part of a range, and no key signature applies to them. |
| `upper NAME comfortable E4-F#5 outer C4-G5`, `lower …` | Give the ranges of a voice's upper or lower half, which otherwise has the voice's. Send each at most once, before that voice's first bar. Its outer range must lie within the voice's. |
| `time 3/4` | Set the length of the bars from the next one on, which is 4/4 at first. Use it for a short last bar too. |
| `pickup 1/4` | Set the length of each voice's first bar, which is then bar 0. Send it before any bar. |
| `key Em` | Say that the bars from the next one on are written in another key. They move by the same interval, and the reply gives their new key. |
| `NAME: NOTE NOTE …` | Send a voice's next bar. |
| `rest NAME 8` | Say that a voice is silent for its next 8 bars. The number goes from 1 to 999, with no sign or leading zero. The reply is like `bars 2-9 NAME: rest`. |
| `end` | Get the summary and the suggestions. Another piece may follow. |

Voices can take turns, or go one after another. A `key` or `time` belongs to the number of the next
bar that you send, even a skipped one, and holds from there for every voice until the next change. Of
several before one bar, the last of each kind counts. A `time` before a pickup belongs to bar 1.

Once any voice has sent a bar, that number's key and time are fixed. You needn't send them again for
another voice, but you may, even as `Em` for `G` or `6/8` for `3/4`. Another signature or length gets
an error when the bar arrives. So voices in different keys or bar lengths must go as separate pieces.

## Notes
`F#4/8.~=ma` is the F sharp above middle C, a dotted eighth long, tied to the next note, and sung to
"ma". `r/4` is a quarter rest.
- **Pitch** is a letter from A to G (B, and not H), an optional accidental, and an octave from 0 to 9.
  C4 is middle C. Write a tenor where it sounds.
- **Accidentals** are `#`, `##`, `###`, `b`, `bb`, `bbb` and `n` for a natural. As in a score, a note
  without one follows the latest in the bar on the same letter and octave, or else the key signature.
  So in G major `F4` is an F sharp.
- **A tie** carries its pitch to a note with no sign on the same letter and octave, even over a barline
  or a change of key. That's no accidental for the later notes in the bar. Replies repeat the sign.
- **Length** is how many such notes fill a whole note, with up to three dots: `4` is a quarter, `12`
  a triplet eighth and `20` a quintuplet sixteenth. It goes down to `128`, and `0` is a breve.
- **A lyric** is all that follows the `=`, up to the next space. A no-break space can join two words
  of a lyric. A lyric can't have `~`, `+` or `/` anywhere in it, since that could be a tie or a note in the
  wrong place. A bar with such a lyric is skipped, even for `Mu/Su`. Every other lyric comes back unchanged.
  So text with none of the three, such as `laB5`, is a lyric, and its `B5` isn't moved or marked.

## Divided parts
`G4+B4/4=la` is a chord: two to four pitches, in any order, that share a length and a lyric. It can't
have a rest, or two pitches with the same sound or the same letter and octave.
- **Accidentals** are read from left to right, as if the pitches were notes in a row. So a sign in one
  line holds for the other.
- **Ties.** `G4+B4/4~` ties every pitch, and `G4~+B4/4` just the G. A chord can't have both forms. Each
  tied pitch must have its sound somewhere in the next note or chord.
- **Who sings what.** The upper half sings a chord's highest sound, and the lower half its lowest. Any
  between go by the voice's own ranges, and both halves sing a single note. So lines that cross must
  still go as separate voices.

In examples/divided.txt, the sopranos come together on a note that only the firsts can reach:

```
transpose G to A
voice s comfortable C4-E5 outer A3-A5
upper s comfortable E4-F#5 outer C4-A5
lower s comfortable C4-C5 outer A3-E5
s: G4/4=Mu G4~+B4/4=lau- G4+C#5/2=lu-
s: C5+E5/2=ke- E5/2=ne
end
```

```
moving up 2 semitones
key A (F# C# G#)
ok
ok
ok
bar 1 s: A4/4=Mu A4~+C5/4=lau- A4+D#5/2=lu- |
bar 2 s: D5+F5/2=ke- !F5/2=ne | too-high
part s: bars:2 skipped:0 wrong-length:0 divided:2 | unreachable:1 long-high:0 uncomfortable:1
asked G to A up | unreachable:1 long-high:0 uncomfortable:1
kinder G to Eb down | unreachable:0 long-high:0 uncomfortable:1/4
kinder G to D down | unreachable:0 long-high:0 uncomfortable:1/4
kinder G to Db down | unreachable:0 long-high:0 uncomfortable:1/4
done
```

## Bars of rest
Each bar of a `rest` is silent for as long as it should last, so it's never short or long. The reply has
no marks and no key line, and a single bar is `bars 5-5 NAME: rest`.
- **They count as bars that the voice has sent,** for its numbers, for the summary, and for what has to
  come before a first bar. If the voice begins this way in a piece with a pickup, the first is bar 0.
- **A `key` or `time`** just before the line belongs to the first of them, and they fix their numbers' key
  and time as other bars do. So the first voice to reach a change must split its rest there, as a printed
  part does. The others may rest straight through it.
- **Leaving out that split can put other voices a semitone out, with no warning.** If the score changes to F
  at bar 2, `rest s 2` and then `key F` put the change at bar 3. The altos' bar 2 is then read in the old key,
  so their `B4` isn't taken for a B flat. Repeating the `key` line for each voice, at the bar where the score
  changes, turns this slip into an error such as `the key of bar 2 is already fixed as G`.
- **The voice then comes in afresh,** in its bar's own key. For a high passage, the rest is a break of its
  whole length.
- **A tie can't lead into a rest.** The first bar then gets `skipped 2 NAME: G4 is tied to a rest`, and any
  others get `bars 3-9 NAME: rest`.

In examples/rests.txt, the key changes at bar 5 of an introduction:

```
transpose G to A
voice s comfortable C4-E5 outer A3-A5
voice a comfortable A3-B4 outer G3-D5
time 3/4
rest s 4
key F
rest s 4
s: B4/2.
rest a 8
a: F4/2.
end
```

```
moving up 2 semitones
key A (F# C# G#)
ok
ok
ok
bars 1-4 s: rest
key G (F#)
bars 5-8 s: rest
bar 9 s: C5/2. |
bars 1-8 a: rest
bar 9 a: G4/2. |
part s: bars:9 skipped:0 wrong-length:0 | unreachable:0 long-high:0 uncomfortable:0
part a: bars:9 skipped:0 wrong-length:0 | unreachable:0 long-high:0 uncomfortable:0
asked G to A up | unreachable:0 long-high:0 uncomfortable:0
done
```

## Replies
A bar comes back at once, in the same notation, with `!` before each pitch that's outside the outer
range of anyone who sings it. Read it from the last `key …` line before it. If the bar needs another
signature, it comes with a new such line. Its marks follow the `|`. Amounts of time are in whole notes.

| Mark | Meaning |
|-|-|
| `short:1/8`, `long:1/8` | The bar's length is out by that much. |
| `too-high`, `too-low` | It has a pitch outside the outer range of someone who sings it. |
| `high-passage:1-3` | Bars 1 to 3 are a long high passage: eight quarters or more in which anyone in the voice is above their comfortable range, with no break as long as a quarter. The mark appears from the bar in which the passage becomes long. |

After `end`, each `part` line counts a voice's unreachable pitches, its time in long high passages, and
the time in which anyone is outside their comfortable range. If any of its returned bars have a chord,
`divided` says how many. `asked` adds up the three kinds of strain for the choir. Up to three `kinder`
keys follow, best first, from those within an octave of the written key. They're compared by those
three numbers, in that order. That's for the choir as a whole, so a kinder key may be worse for one voice.
To try one, send `transpose` and the words before its `|`.

## Mistakes and limits
A bar with a mistake in its notes gets `skipped 3 alto: REASON`, and the piece goes on without it. Its notes
aren't marked or counted in the strain, so a suggested key may put them out of reach. A tie from it carries
nothing, so the next note may lose its accidental. Mend the bar and send the piece again.

Any other mistake gets `error line 7: REASON`, and closes the connection. A line may have 4096 bytes,
and a piece may have 64 voices and any number of bars, and change key or time at 10,000 of them.

A client may be silent for ten minutes between lines. One that sends over a megabyte has to read the
replies as it goes. One that leaves its replies backed up for a minute is cut off, even if it sent under
a megabyte.

A connection whose first line is shaped like an HTTP request, even a comment such as `# x HTTP/1.1`,
is closed with no reply.

The server takes one connection for every 16 MB of its memory, which is the machine's unless you set
a limit such as `STET_MEMORY=1G`. Anyone else gets `error: the server is full`.

## What's proved, and what's only tested
The compiler proves these rules for every input. Each is about one line, once that has been read as a command.
- **The music is kept.** In a bar that comes back, every pitch has moved by exactly the interval that was asked for.
  Nothing is added, lost or reordered, and rhythms, ties and lyrics are unchanged. No lyric has a `~`, a `+` or a `/`.
- **The accidentals are right.** Every pitch reads correctly from the bar's key and its earlier notes, and a bar
  gets a new key line exactly when it needs one.
- **Range and length are checked.** In a bar that comes back, a pitch gets a `!` exactly when it's outside the outer
  range of someone who sings it. The bar is found too high, too low, short or long exactly when it is.
- **A bar is skipped only for a mistake,** and always for one: a note, rest, chord or lyric that isn't allowed, or
  a tie that doesn't reach its sound.
- **The voices stay together.** A bar has the signature and the length that were given for its number, or else
  those of the bar before, and they never change once any voice has sent it. A `rest` stands for as many bars as
  it says, and none of them is short or long.
- **A suggested key is kinder** to the choir as a whole, going by the bars that came back, and has no more
  unreachable notes. If any key within an octave is kinder, the kindest is suggested first.

These jobs are only tested:
- Reading the commands other than a bar, including how long a `time` or a `pickup` is, and deciding which lines
  are blank or refused.
- Carrying ties, strain and bar numbers from one line to the next, and a `time` from before a pickup to bar 1.
- Putting the results into words, which covers key lines, the marks after the `|`, reasons, hints and the summary.
- The `high-passage` mark, the summary's counts of bars, the second and third suggestions, and which of a key's
  spellings is suggested.
- Handling connections, and keeping members from affecting each other.

The tests compare generated pieces with a separate, slow model, run several members at once on a simulated
network, and send the built server the largest pieces. Overflow, indexes and finding a name for a suggested key
are checked as the program runs. The proofs say nothing of a line that fails such a check, which would end only
that connection.

`stet prove --list-claims` prints exactly what's proved. `stet prove --thorough` and
`stet test --thorough --scripts` check it all.
