# namesurvey

An old Korean archive has filenames in UTF-8, in an older two-byte encoding, in syllables that were
split into letters, and in text that was converted twice. Many of them now look like `È¸ÀÇ·Ï.hwp`,
where 회의록.hwp was meant.

namesurvey is a Linux command that works out what each name says, and how sure it is of that. It
prints a readable catalog, and it can rename the files by a plan that you correct first and can undo
later. It changes nothing unless you give it `--apply` or `--undo`.

This page shows how to [survey an archive](#survey-an-archive) and
[rename its files](#rename-the-files), and says [what is proved](#what-is-proved) and
[what is only tested](#what-is-only-tested). The rest is there to be looked up:
[options](#options-and-exit-codes), [plans](#plans-in-detail), [limits](#limits-and-warnings) and
[scoring](#how-a-name-is-read-and-scored).

## Survey an archive

Run these commands from the project's folder. They build the program, write a table for the old
encoding (CP949), and make a small archive to try it on.

```sh
mkdir -p tmp
stet build -o tmp/namesurvey
python3 demo/make_table.py > tmp/cp949.txt
python3 demo/make_archive.py tmp/club
```

Then survey that archive:

```sh
tmp/namesurvey --table tmp/cp949.txt tmp/club
```

```
clear       legacy                  2004 학생회/
clear       legacy                  2004 학생회/예산안.xls
likely      legacy                  2004 학생회/책.hwp
  or        utf-8                   å.hwp
  bytes                             $'2004 \xc7\xd0\xbb\xfd\xc8\xb8/\xc3\xa5.hwp'
clear       legacy                  2004 학생회/회의록.hwp
clear       legacy as latin-1       2011 축제/
clear       utf-8 as latin-1        2011 축제/공연 순서.txt
clear       legacy as cp437         2011 축제/포스터.jpg
clear       utf-8                   2019 선거/
clear       utf-8                   2019 선거/café.jpg
clear       utf-8, split            2019 선거/공약.pdf
  bytes                             $'2019 \xec\x84\xa0\xea\xb1\xb0/\xe1\x84\x80\xe1\x85\xa9\xe1\x86\xbc\xe1\x84\x8b\xe1\x85\xa3\xe1\x86\xa8.pdf'
clear       utf-8                   2019 선거/공약.pdf
  bytes                             $'2019 \xec\x84\xa0\xea\xb1\xb0/\xea\xb3\xb5\xec\x95\xbd.pdf'
clear       ascii                   misc/
unreadable  ?                       misc/\xb8\xed\xb4
  bytes                             $'misc/\xb8\xed\xb4'
ambiguous   ?                       misc/{é.txt|챕.txt}
  tied      utf-8                   é.txt
  tied      legacy                  챕.txt
  bytes                             $'misc/\xc3\xa9.txt'
```

Each name has a row, with its confidence, its route and its readable path. The route says how the
name got its bytes. `legacy` is the old encoding, and `legacy as latin-1` is the old encoding
mistaken for Latin-1 and then saved as UTF-8.

| Confidence | What it means |
|-|-|
| `clear` | One reading is far better than any other, whatever files are beside it. |
| `likely` | The other names in the folder settle it. |
| `doubtful` | One reading is the best, but it isn't convincing. |
| `ambiguous` | The best readings tie, so all of them are shown, as `{a\|b}`. |
| `unreadable` | No reading fits the bytes. |

A name that isn't clear is followed by its other readings. If it isn't clear, or its path reads the
same as another's, `bytes` gives its path below the archive's top, ready to paste into bash.

## Rename the files

**1. Get a plan.** Keep it outside the archive, and keep it for as long as you may want to undo it.

```sh
tmp/namesurvey --table tmp/cp949.txt --plan tmp/club > tmp/plan.txt
```

Here is a part of it:

```
$'2004 \xc7\xd0\xbb\xfd\xc8\xb8' -> 2004 학생회
$'2004 \xc7\xd0\xbb\xfd\xc8\xb8/\xc3\xa5.hwp' -> 책.hwp
# unreadable $'misc/\xb8\xed\xb4'
# ambiguous $'misc/\xc3\xa9.txt' -> é.txt
# ambiguous $'misc/\xc3\xa9.txt' -> 챕.txt
```

A line of the form `OLD -> NEW` renames one file or folder. OLD is its path, and NEW is its new name.
A line that begins with `#` is a comment, and renames nothing. The plan uses comments for the names
that it leaves to you.

**2. Correct it.** Read the whole plan, because
[even a clear name can be wrong](#names-that-are-read-wrongly). You can delete, reorder, edit or add
lines in any editor. To choose a comment's reading, delete what comes before its OLD. This command
does that for 챕.txt:

```sh
sed -i 's/^# ambiguous \(.* -> 챕.txt\)$/\1/' tmp/plan.txt
```

The line is now `$'misc/\xc3\xa9.txt' -> 챕.txt`.

**3. Apply it.** Renaming can break links and anything else that relies on a name, so read
[the warnings](#before-you-rename) before you do this to a real archive.

```sh
tmp/namesurvey --apply tmp/plan.txt tmp/club
```

```
9 renamed, 0 already done, 0 failed
```

No file is ever replaced. If the run is stopped, run it again to finish the plan.

**4. Undo it, if you need to.** Use the plan as you applied it. This works even if the plan was only
partly applied.

```sh
tmp/namesurvey --undo tmp/plan.txt tmp/club
```

```
9 renamed, 0 already done, 0 failed
```

## What is proved

Each proof holds for every run that doesn't panic. None says that a name's true reading is found or
picked. Where a proof stops short of a rule, the next section has the part that is only tested.

**Reading names**
- No reading is offered without a check, made on every name, that reversing its steps gives back the
  name's bytes. A web name's escapes are put back exactly, each digit in its own case.
- A name's scores don't depend on any other file, and a reading that's clear by those scores is the
  one that's picked. Neighbors never get a reading picked that's 10 points behind another.
- Support comes from all of the clear names in the same folder that don't read as ASCII, and from no
  others. Given the words of those names, it has the points that are described under scoring.
- Given the readings and their scores, each confidence is given just when
  [its rule](#confidence) says. A name is ambiguous just when two or more readings share the most
  points, and it shows each of those once.
- A reading with a run of Western gibberish is never clear or likely, whatever is beside it. The name
  can still be clear by another wrong reading, as `°¨».hwp` is by `째짢쨩.hwp`.
- Just the [web names](#routes) are decoded, and in the way that's described there. If the decoded
  bytes have readings, the name gets the readings, scores, support, pick and confidence that a file
  with those bytes would get in its place. Its siblings fare the same either way.

**The catalog**
- Each name that was listed has exactly one row. A survey that ends with 0 or 1 has printed each row
  once, or with `--plan` each line of the plan, and nothing else on standard output.
- If the listing notices that it missed something, the run doesn't exit with 0.
- A row's path is its folder's, and then the reading that was picked, or all that tie. Its first line
  begins with its confidence and ends with that path. If the name isn't clear, or another row has the
  very same path, the row ends with its bytes.
- The record for `--json` has that path and confidence and every reading, and marks as best just those
  with the most points.
- No name can forge a line of either catalog or of a plan, or put an ASCII control character such as
  ESC in one.

**Renaming**
- A plan from `--plan` has only comments for a name that isn't clear or likely, or that the program
  finds to be held back. Its other lines never give an unfit name, the very name that a sibling has,
  or one name to two siblings.
- Without `--apply` or `--undo`, the program makes no call that changes a file.
- With them, its only change is a rename that replaces nothing, from one fit name to another in the
  same folder. A line can only rename its old name to its new one, or the reverse.
- Nothing is renamed until the plan has been accepted, and no two of an accepted plan's renames use
  one name in one folder.

## What is only tested

- **Input.** Tests check the listing of the archive, the reading of the table, the words and a plan's
  text, and that good input is surveyed with your table and words. They check that a missed name is
  noticed, with one move or two at every moment of a small survey, and on a real disk.
- **Readings.** Tests check that the true reading is found, that the steps other than a web name's
  escapes are reversed correctly, and that only web readings are marked `web`. They compare the program
  with Python's codecs on about 90,000 garbled and random names, with every kind of garbling.
- **Scores.** Tests check the points, finding familiar words, cutting a name into words, joining split
  accents and what looks like text. That includes which characters are Western or everyday symbols, and
  that nothing else counts as a run of gibberish. They check that a reading rates the same with its
  accents whole or split, on drawn texts and on every accented character but the angstrom sign, which
  keeps its own score.
- **Output.** Tests check that a plan's lines and the JSON are written out correctly, and that bash
  finds a file by its `bytes`. They check that escaping keeps a name's meaning, keeps different names
  different and covers unsafe characters beyond ASCII. They also check the order of the rows, their
  routes, their `or` and `tied` lines, the JSON's other fields, and that `bytes` is shown for paths that
  only look the same, as `café` does with and without a split accent.
- **Plans.** Tests check which lines a plan has, their readings and numbers, that names are compared
  in composed form, and that just the names that the rule describes are held back.
- **Renaming.** Tests check that a bad line gets the whole plan refused, and that each rename is made in
  its line's folder, inside the archive and through no link. They check that `--apply` goes forward and
  `--undo` back, which outcome a line has, and that an undo gives every name back. They use a model, a
  real file system, and a kill, a power cut or a disk error at each step of a small plan.

Power cuts, NFS and disks that ignore case have only been simulated, and FAT hasn't been tried.

To run the proofs and the tests, use `stet prove` and `stet test --scripts`. Each module in src/ has
its tests beside it. Those in src/end_to_end/ run the whole command on a simulated machine, and the
scripts in test/ run it on a real disk.

## Options and exit codes

The command is `namesurvey [OPTIONS] FOLDER`, where FOLDER is the top of the archive.

| Option | What it does |
|-|-|
| `-t`, `--table FILE` | Gives the old encoding, in lines such as `0xB0A1 0xAC00 # comment`, as in the Unicode Consortium's CP949.TXT. It's required, except with `--apply` or `--undo`. |
| `-w`, `--words FILE` | Adds familiar words, such as your clubs and members, in UTF-8 with white space between them. It may be repeated. src/words.txt has the words that are built in. |
| `--json` | Prints a JSON object to a line, with the percent-encoded `raw_path` and every reading's steps, `score` and `support`. Only a `mac` reading has `"accents_split":true`, and only a `web` one has `"web":true`. |
| `--plan` | Prints a plan of renames in place of the catalog. |
| `--apply PLAN` | Renames the files as the plan says. |
| `--undo PLAN` | Gives them their old names back. |

Give at most one of the last four. A second `--table`, `--apply` or `--undo` is bad input.

| Exit code | What it means |
|-|-|
| 0 | The catalog or the plan is whole, or no line of the plan failed. |
| 1 | Part of the archive couldn't be listed, or may have been missed because it moved during the survey. With `--apply` or `--undo`, a line failed. |
| 2 | The input is bad, so nothing was surveyed or renamed. |
| 3 | Output was lost. |

## Plans in detail

OLD is the path as it was surveyed, even where a folder above it is renamed too, and is written as the
catalog's `bytes` is. NEW is the last name alone, in UTF-8. In NEW, as in the catalog's readable names,
a backslash or an invisible or control character is written as `\u{N}`. Blank lines are skipped, as
comments are.

### What `--plan` writes

- A clear or likely name gets a line, unless its bytes are its reading already. A doubtful or
  ambiguous one gets a comment for each reading, and an unreadable one gets a comment with no NEW.
- A clear or likely name is **held back** if it may be UTF-8 that was read as the old encoding. That's
  when its route begins with `legacy`, and the bytes that were read so, cut at each byte below 0x80,
  have a piece of six bytes or more that's valid UTF-8 as a whole. Its line is `# check OLD -> NEW`,
  even if NEW is unfit, and it takes no name or number. What's inside such a folder keeps its lines.
  A few true names, such as 홍창호, are held back too, so choose those by hand.
- Outside those comments, a NEW is **taken** if a sibling has it or has been given it, comparing names
  in Unicode's composed form. Free names are given out first. Then each taken one gets the first free
  number from ` (2)` on, as in `공약 (2).pdf`. The number goes before the last dot, or at the end for a
  folder or a name with no dot after its first character.
- A name is **unfit** if it's empty, `.`, `..` or over 255 bytes, or has a slash or a zero byte. A line
  that would give one becomes `# unfit OLD -> NEW`.

### What `--apply` and `--undo` do

They read the whole plan first. They refuse it, say `line N` and rename nothing if:
- A line has another form, an unfit NEW or an OLD with an unfit part.
- Two lines use the very same name in one folder, whether as old or new.
- The last line has no line feed and isn't blank or a comment, since the plan may have been cut short.
  Only `--apply` refuses this.

Otherwise each line has one of these outcomes. For `--undo`, the old and new names change places.

| Outcome | When |
|-|-|
| renamed | Only the old name was there. |
| already done | Only the new name is there, or the file's two names are the same. |
| failed | Both names are there, neither is, the path leads through a link, or the system refuses. If both names of a folder are there, all lines below it fail too. Standard error gives OLD and why, and the other lines go on. |

## Limits and warnings

### Before you rename

- **Links can break.** A link is itself renamed, but what it points to isn't rewritten, so a link to
  a renamed file or folder no longer leads there. The run doesn't say which links it broke.
- **So can anything else that relies on a name,** such as a git branch with a Korean name, or a saved
  web page and its pictures.
- **Files that belong together are numbered separately.** `축제.avi` may become `축제 (2).avi` while its
  subtitles become `축제.smi`. A taken `백업.tar.gz` becomes `백업.tar (2).gz`.
- **A line that changes valid UTF-8 isn't marked,** unless it's held back. So an intact name that's
  wrongly clear, such as `¢.txt` or `사진ㅇㅡㅇ.jpg`, gets a live line like any other.
- **`--undo` can garble a file that was never renamed.** If a line's OLD isn't there and another file
  has its NEW, as in a cleaned copy of the archive, that file is given the old name.
- **Renamed files are no longer evidence of their siblings' old encoding.** They count as UTF-8, so a
  later survey may read a name that you left differently. Settle the doubtful names in the first plan.
- **On a disk such as NTFS or exFAT,** a name may be over 255 bytes. Its line is live, and gets the
  whole plan refused until you delete it.
- **On a disk that ignores case or how accents are split,** two spellings of a name count as both being
  there. If one line takes another spelling of a name that a second gives up, undoing them may take
  more than one run.
- **Some disks, such as NFS,** can't rename in one step without replacing. A run that's stopped there
  can leave one file with both of its names, and its line fails until you remove one. Don't let other
  programs write to such an archive during a run.

### Names that are read wrongly

A wrong name can still be clear. Its true reading, if it's found, is then only in the JSON.
- Western gibberish may be too short to make a run, as `È¸_최종.hwp` is for 회_최종.
- A mix of hanja, kana and Hangul looks like text, even where it's gibberish. So UTF-8 that was
  mistaken for the old encoding may be left as it is: `遺り릭` for 붪긯, whose syllables are rare, and
  `寃곗궛.hwp` for 결산, once it has been on a Mac. Cut UTF-8 can read as such a mix too.
- Other UTF-8 may be read as the old encoding. `°¨».hwp`, which is 감사 cut and then garbled, reads as
  `째짢쨩.hwp`, and a name that was mistaken for Latin-1 twice fares likewise. Four lost characters
  (U+FFFD) read as `占쏙옙占쏙옙`, and an old 회의록 with `_최종` added in UTF-8 as `회의록_理쒖쥌`. A plan
  holds these back, but not those whose pieces of UTF-8 are under six bytes or touch other Korean.
- Keyboard letters are joined wherever they spell syllables, so the face in `사진ㅇㅡㅇ` makes it
  `사진응`. But one ㅠㅠ keeps a whole name unjoined, as in `ㅎㅚㅇㅢㄹㅗㄱㅠㅠ`.
- A keyboard consonant that can end a syllable always does, so `ㅇㅔㅁㅌㅣㅋㅋ` reads as `엠팈ㅋ`, and 엠티ㅋㅋ
  isn't even in the JSON. Nor are two keys made into one letter: `ㄷㅏㄹㄱ` reads as `달ㄱ`, not 닭, and
  `ㅎㅗㅣ` isn't joined.
- A lone syllable in the old encoding after a small Latin letter may read as an accented letter, as
  `ppt첫.hwp` does as `pptù.hwp`.
- A garbled name whose case was changed afterward is misread, as `çð»ýè¸` is as `嗚생甕`, for 학생회.
- So is a name in another old encoding: `会议记录.doc` in GBK reads as `삔累션쩌.doc`, and `größe.txt` in
  Latin-1 as `gr秤e.txt`.
- The scores favor Korean, so a short foreign name or another sign may be taken for the old encoding.
  `¢.txt` reads as `짖.txt`, and `«été»` as `ラt容`.

### Names that aren't recovered

- A name isn't recovered if it has lost bytes, or if Korean was added to it after it was garbled. Most
  names that were cut inside a character are `unreadable`.
- A garbled name from a Mac isn't recovered if only some of its accents are split, or if it was
  mistaken for the old encoding before it reached the Mac.
- A web name isn't recovered if it was escaped twice, as `%25C8%25B8.hwp` was, or had Korean typed on
  afterward, as `%C8%B8_최종.hwp` did. Nor is one that lacks two escapes in a row beyond ASCII, such as
  `%8Cc.hwp` for 똠, one that was cut inside a character, or one with escapes such as `%uD68C`. These are
  read as they're written, and may be `clear`. Nothing makes them stand out, and a plan leaves them out.
- A `+` in a web name stays a `+`, though it may have meant a space.
- A table that was cut short may be accepted without a word. Names that need the rest of it then lose
  their readings.

### If the archive changes during a survey

Standard error says where something may be missing, and writes the archive's top as `$'.'`. The survey
lists the archive twice, and compares the names and each folder's times. The catalog is of the first
listing, so it may have a name that has gone since. A folder may also be reported if it only had a file
deleted or saved over, or its mode changed. The survey relies on those times, which has these limits:
- A move can go unnoticed in the first tick of the disk's clock after the listing begins, which is a
  few milliseconds, or 2 s on FAT.
- Where a disk doesn't keep its folders' times, or a network disk gives old ones from its cache, only
  the names that the second listing finds are reported.
- If a network disk's clock is wrong, a file that's moved out of a folder before that's listed can go
  unnoticed, unless the second listing finds it. A clock that's ahead can also get a folder reported
  that changed just before the survey.

### Time and memory

A survey keeps the whole catalog in memory, so longer paths take more. Renaming syncs each folder to
the disk, so more folders take longer.

| Job | Time | Memory |
|-|-|-|
| Surveying 300,000 names that are garbled in various ways | 4 s | 340 MB |
| Surveying 300,000 web names | 3 s | 330 MB |
| Surveying 300,000 names that are six folders deep | 5 s | 670 MB |
| Applying or undoing 100,000 lines in 100 folders | 3 s | 100 MB |
| Applying or undoing 100,000 lines in 25,000 folders | 10 s | 90 MB |

## How a name is read and scored

### Routes

Each name is tried as UTF-8 and as the old encoding. Both are tried again as text that was mistaken
for Latin-1, Windows-1252, CP437 or the old encoding, and then saved as UTF-8. A route can end in any
of three more steps:
- **`split`** means that the syllables were split into letters, which the reading joins again.
- **`mac`** means that a Mac split the accents of a garbled name, so that È became E and U+0300. If a
  name was mistaken for Latin-1, Windows-1252 or CP437 and then had all of its accents split, it gets
  the converted-twice readings of the unsplit name, with the same scores.
- **`web`** means that a web board escaped the name, as `%C8%B8%C0%C7%B7%CF.hwp` for 회의록.hwp.

An escape is `%` and two hex digits, in either case, and stands for that byte. A **web name** is all
ASCII, and has two escapes in a row that both stand for bytes beyond ASCII. Its escapes are decoded
once, and every other character stands for itself, even a stray `%`. It gets the readings that those
bytes would get as a name, with the same scores, support and worth as evidence. If the bytes have no
reading, the name stays `ascii`. `bytes`, `raw_path` and a plan's OLD give the name as it is on disk.

### Points

A reading loses points for each character beyond ASCII: 3 in a familiar word, 10 for an everyday
syllable, 20 for a rare one, and so on. src/scoring.stet has them all.

Each of `© ® £ ¥ § ¼ ½ ¾` counts as an everyday symbol, at 10 points, when it has no character beyond
ASCII directly before or after it. Elsewhere it's rare. So `© 2009.jpg` ties with `짤 2009.jpg`, and
its siblings settle it.

A reading is scored, and judged as text, as if each split accent were joined to its letter, wherever
Unicode has one character for the two. The catalog still shows its accents as they are. A Mac's
Hangul letters aren't joined for this, so the `split` reading wins over the unjoined one.

The clear names in the same folder then add their **support**, which is up to 6 points for their
encoding, and 3 for a word in common. The 6 go by the share of them that have the reading's encoding
and its kind of mistake: none, the old encoding, or any of Latin-1, Windows-1252 and CP437.

### What looks like text

A reading that doesn't look like text is never clear or likely, even if it's the only one, and so is
no evidence about its siblings. That takes no points from it. It doesn't look like text if:
- Half or more of its characters beyond ASCII are rare or unprintable, or
- It has a **run of Western gibberish,** as `È¸ÀÇ·Ï_최종.hwp` does. That's three or more characters in a
  row that are beyond ASCII, and in Latin-1, Windows-1252 or CP437. Characters within a familiar word
  are no part of a run, and a run of nothing but everyday symbols, such as `■■■`, doesn't count.

### Confidence

| Confidence | Rule |
|-|-|
| `clear` | The reading looks like text, and by itself it leads any other by 10 points. |
| `likely` | It looks like text, the neighbors favor it, and with them it leads by 3. |
| `doubtful` | It has the most points, but is neither of those. |
| `ambiguous` | The best readings tie, even with the neighbors. |
| `unreadable` | No reading gives back the name's bytes. |
