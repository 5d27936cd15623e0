# Reviews

## 2027-01-06, at 8c51ebc
There's one small bug, in how an answer is displayed. I found no wrong number and no panic.

### What was tried
- 1,500 random leagues, of 2 to 32 pupils with every kind of habit and a random `--top`, against a
  model in Python that was given each evening's fog and known turnings. The results all agreed, and
  so did the answers on the return match, the next time, the dry replay and who is wiser. Each
  league also passed the checks of test/read_back.py.
- The edges of the options, the names' lengths and the class's size. Names that look like markup,
  like `ducked` or like `replay`. Class files that were doubled, cut short, in UTF-16, piped in or
  reached by a link, and the program's own output as a class.
- `--out` through a link, from six runs at once (one whole page is left), and with a write that fails
  partway (the old file is kept). 32 pupils over 1,000 evenings took 9 seconds.
- Three pages in Chromium, at their opening frame: a shortened one, Arabic names and very wide names.

### Bugs
1. **A name that's written from right to left scrambles one answer (minor).** Run `--class` on this
   file with no other option, and open the page in Chromium:

       محمد: follows always; tricks always
       فاطمة: follows always; tricks always

   Answer 7, on how far each rider goes out of the way, should read "NAME 112 yards and NAME 144
   yards.", as it does for other names, since the page serves any class. It's shown as "112 NAME
   yards and 144 NAME yards." The numbers are right, and so is the rest of the page.

### For the owner to decide
1. **Shortened results still name pupils who are left out.** `--results --top 1` has rows for Fergus
   and Tim, and then six `ducked` lines that name Sylvia, Cyril and Roderick. The ticket says that the
   results lose "the `ducked` lines of the pupils who are left out", which most plainly means these
   too. But without them the lines wouldn't add up to the rows. This is the open question in NOTES.md.
2. **`--class 3b.txt --results --out 3b.txt` replaces the class with the results,** with no warning
   and exit 0. It's what was asked for, but the children's habits are lost.
3. **Two short names can look the same.** "Sam", and "Sam" with a no-break space after it, as a paste
   may leave, are both accepted. So are two Anns if the second begins with a byte order mark, as
   where two files were joined. "Jo", a space and a no-break space has a blank short name. And
   "Trusting Timothy", with a no-break space between, is refused for too long a last word. All this
   follows from NOTES.md's rules on characters and spaces.
4. **Names go into the results unquoted.** Python's reader for Excel's tabbed format gives `Big Al`
   for the name `"Big" Al`, and for `"Al` it runs five lines into two rows. `=1+1` is written as it
   is, which a spreadsheet may take for a formula. I didn't try a real spreadsheet.
5. **Very wide letters overflow, as README.md warns.** A name of 11 and then 12 of Ǆ (U+01C4) runs
   out of its tag and its column, and pushes parts of the answers off the page. The same name in W's
   fits, so a real name is unlikely to suffer.
