# Reviews

## 2027-01-06, at 8c51ebc
There's one small bug, in how an answer is displayed. I found no wrong number and no panic.

### What was tried
- 1,500 random leagues, of 2 to 32 pupils with every kind of habit and a random `--top`, against a
  model in Python that was given each evening's fog and known turnings. The results all agreed, and
  so did the answers on the return match, the next time, the dry replay and who is wiser. Each
  league also passed the checks of test/read_back.py.
- The edges of the options, the names' lengths and the class's size. Names that look like markup,
  like `ducked` or like `replay`. Class files that were doubled, cut short, in UTF-16, piped in or
  reached by a link, and the program's own output as a class.
- `--out` through a link, from six runs at once (one whole page is left), and with a write that fails
  partway (the old file is kept). 32 pupils over 1,000 evenings took 9 seconds.
- Three pages in Chromium, at their opening frame: a shortened one, Arabic names and very wide names.

### Bugs
1. **A name that's written from right to left scrambles one answer (minor).** Run `--class` on this
   file with no other option, and open the page in Chromium:

       محمد: follows always; tricks always
       فاطمة: follows always; tricks always

   Answer 7, on how far each rider goes out of the way, should read "NAME 112 yards and NAME 144
   yards.", as it does for other names, since the page serves any class. It's shown as "112 NAME
   yards and 144 NAME yards." The numbers are right, and so is the rest of the page.

### For the owner to decide
1. **Shortened results still name pupils who are left out.** `--results --top 1` has rows for Fergus
   and Tim, and then six `ducked` lines that name Sylvia, Cyril and Roderick. The ticket says that the
   results lose "the `ducked` lines of the pupils who are left out", which most plainly means these
   too. But without them the lines wouldn't add up to the rows. This is the open question in NOTES.md.
2. **`--class 3b.txt --results --out 3b.txt` replaces the class with the results,** with no warning
   and exit 0. It's what was asked for, but the children's habits are lost.
3. **Two short names can look the same.** "Sam", and "Sam" with a no-break space after it, as a paste
   may leave, are both accepted. So are two Anns if the second begins with a byte order mark, as
   where two files were joined. "Jo", a space and a no-break space has a blank short name. And
   "Trusting Timothy", with a no-break space between, is refused for too long a last word. All this
   follows from NOTES.md's rules on characters and spaces.
4. **Names go into the results unquoted.** Python's reader for Excel's tabbed format gives `Big Al`
   for the name `"Big" Al`, and for `"Al` it runs five lines into two rows. `=1+1` is written as it
   is, which a spreadsheet may take for a formula. I didn't try a real spreadsheet.
5. **Very wide letters overflow, as README.md warns.** A name of 11 and then 12 of Ǆ (U+01C4) runs
   out of its tag and its column, and pushes parts of the answers off the page. The same name in W's
   fits, so a real name is unlikely to suffer.

## 2027-01-06, second review, at 2462f53
There's one bug, which shows when the page is printed. I found no wrong number and no panic. The code
hasn't changed since the review above, so its bug and its questions still stand.

### What was tried
- The animation itself in Chromium: 20 pages, 16 of them with long, Cyrillic, Greek, Japanese or
  Vietnamese names. Each was stopped at every second and between seconds, in its first and fourth
  loops. The clock, the captions, the duck and both riders kept in step, and no text left the page.
- Printing from Chromium to PDF, on Letter and on A4.
- 3,000 pages for random pairs, looking at what test/read_back.py doesn't. No arrow's letter covered
  another's, and "dismounts farther on", "consults the signpost" and "follows the dots past" were
  always true of the map. 22 of them were dead heats.
- Names with characters that XML forbids, line separators, `]]>` and emoji: each page was valid XML.
  Class files with old Mac line ends, a comment after a habit, or an odd N (`+1`, `1_0`, 2^64 + 1)
  were refused.
- `--out` to a named pipe, to /dev/stdout while appending, and over a private file, which stayed
  private. Standard output on a full device. The least and greatest seeds.

### Bugs
1. **A printed page loses its right edge, and all of Table 1's Points column.**

       tmp/main --top 3 --out top.svg
       chromium --headless --print-to-pdf=top.pdf top.svg

   The whole width should be on the paper. It's a textbook page, the ticket's teacher wants to "put
   up" the leaders, and the exercise on who is wiser is answered from the points. But with the
   default settings (Letter, upright), only 1,112 of its 1,240 pixels are printed, and the rest is on
   no other sheet. The table ends at "Got wet" and looks complete. The clock and the edge of the map
   are gone, and lines of the introduction, the key and the answers are cut: answer 1's first line
   ends "followed Cyril’s re". Upright A4 keeps only 1,080 pixels. On A4 turned sideways, it fits.

### For the owner to decide
1. **The key credits a pupil who always follows with having learned.** With `--seed 93`, E says "Tim,
   who has seen this before, consults the signpost." He has seen it, but that isn't why: he reached
   the signpost just as the dots turned off. He follows them into the very next pond (H), and answer 4
   says that he'd follow again. Brian gets the same words when he has stopped trusting, so a reader
   can't tell the two apart. It's said of Tim or Roderick on 19 of the pages for seeds 0 to 299.
2. **`--top` doesn't keep a left-out pupil's misfortunes off the page.** With `--top 1`, the replay
   still names Cyril (7th) and Brian (4th), and asks "Why is Brian wet?" The ticket asks for the same
   replay, but a teacher who uses the option to spare the others may not expect it.
3. **A pupil whose name begins with `#` is dropped without a word.** `#1 Fan: follows always; tricks
   always` is a comment by README.md's rule, so the league is held without that pupil, with exit 0.
