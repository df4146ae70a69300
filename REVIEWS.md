# Reviews

## 2027-01-07, of 0b1a936

Two bugs were found, both in the survey. None was found in applying or undoing a plan, or in
decoding web names. Every run used the table from demo/make_table.py.

### Bug 1: Western gibberish becomes Hangul gibberish that's `clear`, and the plan renames it

**Input:** a folder with these UTF-8 names, alone or beside intact UTF-8 names.

| Name | How it came about | The catalog says |
|-|-|-|
| `°¨».hwp` | 감사, cut by a byte and then mistaken for Latin-1 | `clear legacy 째짢쨩.hwp` |
| `±âÈ¹ ¹è¿òÅ.hwp` | 기획 배움터, likewise | `clear legacy 짹창횊쨔 쨔챔쩔챵횇.hwp` |
| `¿¹»ê¼öÁ¤º»_최종.hwp` | 예산수정본, mistaken for Latin-1, with `_최종` typed on | `clear legacy 쩔쨔쨩챗쩌철횁짚쨘쨩_理쒖쥌.hwp` |
| `Â´Ã§Â¼Â±.hwp` | 당선, mistaken for Latin-1 twice | `clear legacy as latin-1 쨈챌쩌짹.hwp` |

**The right answer:** none is clear or likely, and the plan has only comments for them. None has a
true reading. The ticket "Stop calling these wrong names clear" (7607010) asks for `doubtful` on
`ÇÐ»ýÈ.hwp` and `È¸ÀÇ·Ï_최종.hwp`, which came about just as the first three did, and those two get it.
That ticket let its rule miss some names, and the rule is kept as it's written. But it also asked
README.md to say which wrong names can still be clear, and that list doesn't have this kind.

**What the program did:** it called all four clear, with no other reading and no `bytes`. `--plan`
gave each a live line, and `--apply` renamed them, spoiling even the intact `_최종`. The next survey
called the new names `clear utf-8`. `--undo` did bring the old ones back.

It's common among such names. Of the 270 built-in words, 98 were clear and wrong when cut by a byte
and then mistaken for Latin-1, and 103 when mistaken for it twice. Of 2,000 pairs of those words, 658
and 715 were, and 54 with `_최종` typed on.

### Bug 2: a folder that's renamed twice during a survey is left out, and the run exits with 0

**Input:** an archive with `a/`, which holds 1,000 folders of 100 files, and `z/회의록.hwp`. Start a
survey. While it's first listing `a/`, run `mv z y`. While it's listing `a/` again, run `mv y x`, or
`mv y z`. The process's open folders, in /proc/PID/fd, show where it has got to.

**The right answer:** the catalog has the folder and its file, or the run says what it missed and
exits with 1, as it does after the first `mv` alone. README.md promises 0 only for a whole catalog,
and 1 if a part "was missed because it moved during the survey". See also rules 4 and 6 in NOTES.md.

**What the program did:** in all 4 tries it printed 101,001 rows of 101,003, with neither the folder
nor its file, wrote nothing on standard error, and exited with 0. It takes two moves within one run,
so it should be rare unless another program is at work in the archive. With one that kept moving 30
folders away and back, 32 of 1,324 surveys exited with 0 and lacked a file.

### For the owner to decide

These follow the tickets or README.md, but could hurt. Each was tried.

1. **Should the plan rename to a mix of hanja and Hangul?** You let such mixes keep their scores
   before there were plans. Now they get live lines, and two everyday kinds of damage lead to them:
   - A name whose bytes were lost to U+FFFD: `����.hwp` is `clear legacy 占쏙옙占쏙옙.hwp`. Of the 270
     words damaged so, 242 were clear and wrong.
   - An old-encoding name with `_최종` added in UTF-8: 회의록_최종 is `clear legacy 회의록_理쒖쥌.hwp`.
     That happened to 268 of the 270.
2. **Should a plan mark the lines that change valid UTF-8?** The wrong clear names in README.md get
   live lines that look like any other. Intact `¢.txt`, `«été».txt` and `사진ㅇㅡㅇ.jpg` would become
   `짖.txt`, `ラt容.txt` and `사진응.jpg`.
3. **Is a lone syllable after a small Latin letter worth a rule?** `ppt첫.hwp` and `web챗.txt` in the
   old encoding are `clear utf-8 pptù.hwp` and `webê.txt`, even among old-encoding siblings. README.md
   doesn't list this kind.
4. **Should web names that weren't recovered stand out?** One that was cut inside a character, such
   as `%C8%B8%C0%C7%B7.hwp`, is `clear ascii`, though its bytes would be `unreadable`. So are
   `%8Cc.hwp`, `%25C8%25B8.hwp` and `%uD68C%uC758.hwp`. The plan doesn't mention any of them.
5. **Should a plan's last line need its line break?** A plan that was cut short at `-> 회의`, in place
   of `-> 회의록.hwp`, renamed the file to `회의` and reported no failure. Only the cut plan undoes that.
6. **Should a second `--apply` be refused?** With `--apply a --apply b`, plan a is ignored without a
   word, and the run exits with 0.
7. **Is it all right that `--undo` can garble a file that was never renamed?** If a line's OLD isn't
   there and another file has its NEW, as in a cleaned copy of the archive, `--apply` counts it as
   already done, and `--undo` gives that file the garbled name.
8. **Should `--apply` say which links it broke?** README.md warns of them, but the run is silent.

### What else was tried, and held

- 400 random archives, with 54,909 names of every garbling, web escapes, twins, links, control
  characters and names near 255 bytes. Each plan matched a model of the ticket in Python. Half of it
  was applied, shuffled and with CR LF, and then it was finished or undone. Every name came back.
- 68,297 garblings of people's names, club words, hanja, signs and foreign words, each alone in its
  folder. All were offered their true reading. 77 short ones were clear and wrong, as in item 3, or as
  a garbled `α.hwp` or `™.hwp` is.
- 100,000 web names that read the same were planned in 0.5 s and renamed in 2 s. Two undos at once
  lost none. Folders that were swapped for links during 2,648 runs never led a rename outside.
- A plan piped into `--apply`, an archive reached by a link or by `..`, arguments that aren't UTF-8,
  the wrong folder, and a full or closed standard output.
- Folders nested 1,200 deep were planned, renamed and given back. Applying those 2,400 lines took 36 s,
  but no real archive is that deep.

Not tried: NFS, disks that ignore case, and power cuts.

## 2027-01-07, of 2d62ae2

No new bug was found. The code hasn't changed since the review above, so its two bugs and eight
questions stand. This one looked at what that one left: the table and the words, the two catalogs,
keyboard letters, support from siblings, files that depend on each other, and the system's limits.

### For the owner to decide

These follow the tickets or README.md, or neither says, but they could hurt. Each was tried, with the
table from demo/make_table.py unless it says otherwise. The numbers go on from those above.

9. **Should a plan spare, or README.md warn of, names that other files rely on?** It warns only of
   links. In a git repository whose branch is 축제 in a Mac's letters, the plan renamed
   `.git/refs/heads/축제`, and `git log` then said that the branch had no commits. `--undo` mended it.
   A picture is renamed too though a saved web page refers to it by its old bytes.
10. **Should files that belong together get the same number?** Take `축제 영상.avi` and its subtitles
    `축제 영상.smi` in the old encoding, beside another `축제 영상.avi` in UTF-8. The plan numbers the
    old video but not its subtitles, which then go with the wrong video. A Mac's `공약.pdf` and
    `._공약.pdf` are parted likewise, and a taken `백업.tar.gz` becomes `백업.tar (2).gz`.
11. **Should a keyboard consonant that could end a syllable also be read as standing alone?**
    `ㅇㅔㅁㅌㅣㅋㅋ.jpg`, for 엠티ㅋㅋ, is `clear` as `엠팈ㅋ.jpg`, and gets a live line. Its true reading
    isn't even in the JSON, where README.md says to look. That happened to 122 of the 270 built-in
    words with ㅋㅋ after them. Letters as they're typed fare no better: `ㅌㅗㅇㄷㅏㄹㄱ.jpg` is `clear` as
    `통달ㄱ.jpg`, not 통닭, and `ㅎㅗㅣㅇㅡㅣㄹㅗㄱ.hwp` is `clear` and unjoined. You kept the joining as it
    is, but the examples that you were shown were only `ㅇㅡㅇ` and ㅠㅠ.
12. **Should a sibling that was mistaken for Latin-1 support a reading that was mistaken for the old
    encoding?** An intact UTF-8 `pdf책.zip` is `ambiguous` alone. Beside just one `utf-8 as latin-1`
    name, it's `likely` as `pdfå.zip`, by `utf-8 as legacy`, and gets a live line. So does `pc창.jpg`
    become `likely` as `pcâ.jpg` beside three. README.md says only that siblings support "their
    encoding", which is UTF-8 for both readings.
13. **Should README.md list these wrong clear names too?** All get live lines.
    - A garbled name whose case was changed afterward. `çð»ýè¸ ¿¹»ê.hwp`, from 학생회 예산, is read as
      `嗚생甕 예산.hwp`, and its capitals as `학쁨회 예뽈.HWP`. Of the 270 words, 189 were clear and
      wrong in small letters, and 165 in capitals.
    - A name in another old encoding. `会议记录.doc` in GBK is read as `삔累션쩌.doc`, and `größe.txt`
      in Latin-1 bytes as `gr秤e.txt`.
14. **Should `--plan` make a comment of a line whose OLD is over 255 bytes?** NTFS and exFAT allow
    such names, and 30 syllables in a Mac's letters can do it. The line is live, and the plan is then
    refused whole, with its line number. No such disk was at hand, so this was seen only in a
    throwaway test, with the tests' table, that drafted a plan and read it back.

### What else was tried, and held

- 120 random archives with 49,568 names, half of them with a Johab table. Given the readings, scores
  and confidences, a model in Python gave the same order, paths, twins, support and text catalog, and
  turned each reading back into its bytes from the JSON's fields. Each archive was renamed by a plan
  and then by a second one, and undoing both gave every name back.
- Tables in the Unicode Consortium's layout, doubled, empty, in UTF-16, or with their columns swapped,
  and word lists that were split by a Mac, not UTF-8, or 9 MB in one word. Each was read or refused.
  A table that's cut short is accepted without a word, and names that need the rest lose their readings.
- 15,074 intact UTF-8 names, most of them chosen for having a second reading. None with Hangul or
  hanja was clear and wrong. Siblings made some likely and wrong, as in item 12.
- 21,275 surveys on ext4 and tmpfs, while files were saved over, deleted and made again, or swapped
  for folders and links. None panicked, followed a link or had a row twice. Three exited with 0 and
  lacked a file that was being deleted and made again, which is much like bug 2.
- Renaming pipes, sockets, broken links and hostile names, across a mount point, and in folders of
  each mode. Signals during a survey, a limit of 6 open files, a limit on the output's size, and an
  output pipe that doesn't block. No run that lost output exited with 0.
- 100,000 garbled names from a Mac, of up to 250 bytes, took 1.5 s. 300,000 names that were six
  folders deep took 2 s, but 890 MB, where README.md gives 280 MB for as many names.

Still not tried: NFS, disks that ignore case, and power cuts.

## Since then

The ticket "Five faults that spoil a name or go unreported" (1fccbc4) settled all of the above. Bug 2
and questions 5, 6 and 12 are fixed. For bug 1 and question 1, the catalog is as it was, and a plan
holds the names back. README.md gives each of the other questions as a limit.
