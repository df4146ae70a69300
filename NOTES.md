# Notes

## Open questions
- **May neighbors break a tie?** The spec has neighbors settle doubtful cases, and has ties stay
  ambiguous. Here a tie is judged last: neighbors may separate two readings that score the same
  alone, and readings that are still level after that are ambiguous.
- **Which two conversions?** The spec doesn't say what "converted twice" went through. Here it's
  UTF-8 or the old encoding, mistaken for another character set, and then saved as UTF-8.
- **What is a confidence?** Here it's a word and not a percentage, since nothing calibrates one.

## Rules that must always hold
1. Every reading that I'm offered turns back into my file's exact bytes when its steps are reversed.
2. A name that is clear by itself reads the same whatever files are beside it.
3. When the best readings tie, I'm told that the name is ambiguous, and none is picked for me.
4. Every file has its own entry, even if its name reads the same as another's, or can't be read.
5. The survey never changes my archive.
6. If part of the archive couldn't be listed, I'm told, and the run doesn't count as a success.
7. No name can forge a line of the catalog or send commands to my terminal.
