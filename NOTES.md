# Notes

## Open questions
- **May neighbors break a tie?** The spec has neighbors settle doubtful cases, and has ties stay
  ambiguous. Here a tie is judged last: neighbors may separate two readings that score the same
  alone, and readings that are still level after that are ambiguous.
- **Which two conversions?** The spec doesn't say what "converted twice" went through. Here it's
  UTF-8 or the old encoding, mistaken for another character set, and then saved as UTF-8.
- **What is a confidence?** Here it's a word and not a percentage, since nothing calibrates one.

## Rules that must always hold
1. Every reading that I'm offered turns back into my file's exact bytes when its steps are reversed.
2. A name that is clear by itself reads the same whatever files are beside it.
3. When the best readings tie, I'm told that the name is ambiguous, and none is picked for me.
4. Every file has its own entry, even if its name reads the same as another's, or can't be read.
5. The survey never changes my archive.
6. If part of the archive couldn't be listed, I'm told, and the run doesn't count as a success.
7. No name can forge a line of the catalog or send commands to my terminal.

## Other rules
- Folders, links, pipes and hidden files are all cataloged, and each name of a hard-linked file is.
  No link is followed, except the folder on the command line. Mounted disks are entered.
- Entries are sorted by readable name, in code point order, with a folder's contents after it.
- A confidence is about the last name in a path. Each folder above has its own entry.
- Only siblings that are clear and aren't plain ASCII are evidence. A parent folder's name isn't.
- Routes that lead to the same text are one reading, which is labeled with the simplest of them.
- Both Mac-style letters and keyboard letters (ㅎㅏㄱ) are joined, even in a name that's only partly
  split. Keyboard letters aren't joined if that would leave a vowel over, as in ㅋㅋㅠㅠ.
- A reading doesn't look like text if half or more of its characters beyond ASCII are rare or
  unprintable. It's then never clear or likely, even if it's the only one.
- Bytes below 0x80 are ASCII whatever the table says, unless they end a two-byte code.
- A table may give a character two codes. Only the first can be reversed, so a name that uses the
  second isn't offered in the old encoding. A table that gives a code two characters is refused.
- In a readable name, a backslash or an invisible or control character is written as `\u{N}`.
