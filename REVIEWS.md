# Reviews

## 2027-01-06, at d0ae523, after "Don't tell me to unplug my fridge"

No bug found.

### What I tried

- The 24 given cases, which all match.
- 6,000 random trucks of 1 to 40 appliances, against a separate model. They had compressors, marks,
  what must stay on, ties, zero and huge watts, loads exactly at a limit, and sizes on both sides of
  20. Every word, figure and exit code agreed. Up to six appliances, the model also tried every order.
- About 50 odd files: `must stay on` misplaced, doubled, wrapped or oddly spaced; lines run together;
  odd line breaks; names that resemble fields, comments or each other; a line twice; an empty file.
- A file cut at each byte, replaced while in use, and read through a link or a pipe. The output piped
  back in, and written to a full disk.
- 200,000 appliances, with each kind of advice: about 0.5 s, whether none or half must stay on. A
  search among 20 took 0.1 s, and a name of 3 MB took 0.2 s.

### For the owner to decide

Each of these is as README.md or NOTES.md describes, but could hurt a user.

1. **A field typed before the colon silently does nothing.** With
   `Fridge, must stay on: running 400, starting 1200, compressor`, a 900 W griddle and
   `continuous 1000, surge 2000`, "Unplug any ONE" offers `Fridge, must stay on (compressor)`.
   Likewise, the taco truck with `Blender, restarted by hand: running 700, …` is SAFE, where the real
   mark makes it NOT SAFE, though the warning does list the blender. Should such a name be refused,
   or get a reminder?
2. **A load that's lost from the file can give SAFE.** The taco truck with `surge 5000` is NOT SAFE,
   but cut short before the griddle's line it's SAFE, with no reminder. A cut just before
   `, must stay on` gets that fridge offered. And `# 2 fryer: running 900, …`, typed for `#2 fryer`,
   is left out with a reminder on standard error alone, so a saved answer doesn't show it. Should the
   answer itself carry that reminder?
3. **There's no next step if what must stay on is too much by itself** (the open question in
   NOTES.md). Take `continuous 1000, surge 2000`, a 400 W fridge and a 900 W griddle that must stay
   on, and a 1500 W kettle. It says that the continuous limit is exceeded by 1800 W, and gives no
   list. Should it name those two, and say that alone they're 300 W over?
4. **A 21st appliance can make the list far longer.** Take `continuous 3400, surge 4200`, the taco
   truck's fridge set to stay on, a 1500 W griddle, a 1500 W fryer, and then 100 W lights. With 17
   lights you unplug the griddle and the fryer. With 18 you unplug all 18 lights, though those two
   would still do. The ticket asks for this.
5. **A line crossed out with `;` is counted.** With `surge 5000` and `; Griddle: …`, the taco truck is
   NOT SAFE, and the fridge and the freezer are offered along with `; Griddle`. Should that be refused,
   as `//` is?

## 2027-01-06, at d559971, a second look, where the review above didn't go

Two small bugs. Neither gives an unsafe order.

### Bugs

1. **A name repeated in Turkish capitals isn't refused.**

       Generator: continuous 1000, surge 2000
       Buzdolabı: running 400, starting 1200, compressor
       BUZDOLABI: running 400, starting 1200, compressor

   Line 3 should be refused as a repeated name, with exit code 2, as `Fridge` and `FRIDGE` are.
   NOTES.md says that "names that differ only in case count as the same name". The program counts
   the fridge twice, says NOT SAFE by 400 W, and exits with 1. Listed once, it's SAFE. It also takes
   `İçecek dolabı` and `içecek dolabı` for two names.
2. **Help that can't be written exits with 101.** `tmp/main --help >/dev/full` should exit with 3,
   which README.md gives "if the output couldn't be written", and which a verdict gets there. It says
   "The program couldn't write its standard output." and exits with 101, which README.md doesn't
   list. So does `tmp/main -h >&-`.

### What I tried

- About 45 command lines: missing and extra arguments, odd file names, folders, broken links, an
  empty environment, and each standard stream closed or full.
- A terminal, a named pipe, input that stalls for 40 s, slow and non-blocking readers of the answer
  and of the reminders, and signals while it reads or writes. Only a signal lost any text, and then
  there was no verdict's exit code.
- 168 control, space and invisible characters, each in 11 places on a line. Every letter of
  Unicode 14 against its capital, in a repeated name. Columns with Japanese, Thai, Hindi and emoji.
- UTF-16 and Windows-1252 files, a file twice over, a crossed-out truck inside another, and everyday
  names and comments that resemble fields.
- A million appliances (2.5 s), 200,000 reminders (0.5 s), 200,000 lines run into one (0.2 s), and
  names with half a million colons, accents or emoji (0.3 s at most).

I read the planner and the search, but didn't repeat the comparison with a model.

### For the owner to decide

The five questions above still stand. These too are as README.md or NOTES.md describes, but could
hurt a user.

1. **A quantity in a name is counted once.** The taco truck with `2 x Fridge: running 400, …` is SAFE,
   and the order shows `2 x Fridge`, so checking the order against what's aboard finds nothing. With
   a line for each fridge, it's NOT SAFE by 650 W. Should such a name get a reminder, or README.md
   say that each one needs its own line?
2. **A name can pass for the tool's own label.** With `surge 5500` and
   `Fridge (compressor): running 400, starting 1200, no compressor`, the taco truck is SAFE, and the
   order shows `Fridge (compressor)` just as it would a real one. As a compressor, it's NOT SAFE by
   450 W. The warning lists it, but only for starting it by hand. Should that line be refused?
3. **Some refusals don't show what to change.** `Fridge, running 24/7: running 400, …` is told that
   it "looks like two lines run together", even when it's crossed out with `# `. A name or a comment
   with a right-to-left mark (U+200F), which comes along with pasted Hebrew or Arabic, is told that
   it "has a control character", which can't be seen. Should the messages point to the place?
