# Notes

## Open questions
None.

## Rules that must always hold
1. Every reading that I'm offered turns back into my file's exact bytes when its steps are reversed,
   split accents and web escapes included.
2. A name that is clear by itself reads the same whatever files are beside it.
3. When the best readings tie, I'm told that the name is ambiguous, and none is picked for me.
4. Every file has its own entry, even if its name reads the same as another's, or can't be read.
5. Without `--apply` or `--undo`, nothing changes my archive.
6. If part of the archive couldn't be listed, or is missing because it moved during the survey, I'm
   told, and the run doesn't exit with 0. README.md gives the limits on noticing a move.
7. No name can forge a line of the catalog or of a plan, or send commands to my terminal.
8. A garbled name whose accents a Mac has split is still offered its true reading, within the limits
   that README.md gives.
9. A reading with a run of Western gibberish, as README.md defines it, is never clear or likely,
   whatever files are beside it.
10. A reading has the same score, and looks as much like text, whether its accents are whole or split.
11. Whatever a plan says, and wherever a run is stopped, no file is replaced, lost or moved to another
    folder, and nothing outside FOLDER changes. If a file has both its old and its new name, neither
    is removed.
12. If every OLD was in my archive, undoing a plan that was wholly or partly applied gives every name
    its exact bytes back, apart from README.md's warnings about disks such as NFS and those that
    ignore case.
13. Where its decoded bytes have readings, a web name gets the pick and the confidence that a file with
    those bytes would get in its place.
14. A plan from `--plan` never has a live line for a name that README.md says is held back.

## Other rules
- Folders, links, pipes and hidden files are all cataloged, and each name of a hard-linked file is.
  No link is followed, except the folder on the command line. Mounted disks are entered.
- Entries are sorted by readable name, in code point order, with a folder's contents after it.
- A confidence is about the last name in a path. Each folder above has its own entry.
- Routes that lead to the same text are one reading, which is labeled with the simplest of them.
- A name's `mac` readings follow its others. As evidence and for support, they count as those of the
  unsplit name would.
- A web name's escapes may stand for any byte, even a slash or a zero. The catalog writes those as
  `\u{2f}` and `\u{00}`.
- JSON doesn't say which of a web name's bytes were escaped, or in which case. `raw_path` shows that,
  with each `%` written as `%25`.
- Both Mac-style letters and keyboard letters (ㅎㅏㄱ) are joined, even in a name that's only partly
  split, or that has both. Keyboard letters aren't joined if that would leave a vowel over, as in
  ㅋㅋㅠㅠ.
- In JSON, a name with both kinds is `"split_into":"standalone"`, and `also_conjoining` has the
  positions of its Mac-style syllables. Other readings leave that field out.
- A word of `--words` counts as it's written and in Unicode's composed form, but never with Mac-style
  letters. A `#` there begins a comment.
- For scoring, an accent is a combining mark of any script, such as that of й or が. A sign or hanja
  that Unicode has twice is scored as it's written. So the angstrom sign (U+212B) isn't Å, though A
  with a split ring is.
- A lone `¥` doesn't tie with 짜, as `©` does with 짤, because 진짜 is a familiar word. By itself it's
  `doubtful` as 짜, and UTF-8 siblings may get it picked as ¥.
- A familiar word ends a run of Western gibberish, so the characters on either side don't add up.
- Bytes below 0x80 are ASCII whatever the table says, unless they end a two-byte code.
- A table may give a character two codes. Only the first can be reversed, so a name that uses the
  second isn't offered in the old encoding. A table that gives a code two characters is refused.
- In a plan, a doubtful name's picked reading comes first. An ambiguous name's readings are in the
  order of its `tied` and `or` lines. These comments keep their label even if their NEW is unfit.
- Whether a `split` name is held back goes by the bytes of its separate letters.
- A file isn't its own sibling, so a Mac's name can be joined without getting a number. An unfit NEW
  is given to nobody, so it takes no name or number from a sibling. A link is numbered as a file is.
- A plan's lines may end in CR LF, and it may begin with a byte-order mark. A line of nothing but
  white space is blank. Other lines aren't trimmed, so a space at either end of NEW is part of it.
- In a plan, any byte of OLD may be written as `\xNN`, and any character of NEW as `\u{N}`. Whatever
  the catalog escapes has to be written so, which in OLD is all that's beyond ASCII.
- Only a plan's first bad line is reported. Of two that use one name, that's the later.
- A line whose old and new names are the same fails if the file isn't there.
- A folder's contents are renamed before it is, so an OLD doesn't find a file by a name that the same
  run gives its folder. Failures are reported at the end, in the plan's order.
- `--apply` and `--undo` ignore `--table` and `--words`. A PLAN or FOLDER that can't be opened is bad
  input.
- A line that's counted as renamed or already done survives a power cut. If its folder can't be
  synced, the line counts as failed, though the name may have changed.
