# Reviews

## 2027-01-06, at d0ae523, after "Don't tell me to unplug my fridge"

No bug found.

### What I tried

- The 24 given cases, which all match.
- 6,000 random trucks of 1 to 40 appliances, against a separate model. They had compressors, marks,
  what must stay on, ties, zero and huge watts, loads exactly at a limit, and sizes on both sides of
  20. Every word, figure and exit code agreed. Up to six appliances, the model also tried every order.
- About 50 odd files: `must stay on` misplaced, doubled, wrapped or oddly spaced; lines run together;
  odd line breaks; names that resemble fields, comments or each other; a line twice; an empty file.
- A file cut at each byte, replaced while in use, and read through a link or a pipe. The output piped
  back in, and written to a full disk.
- 200,000 appliances, with each kind of advice: about 0.5 s, whether none or half must stay on. A
  search among 20 took 0.1 s, and a name of 3 MB took 0.2 s.

### For the owner to decide

Each of these is as README.md or NOTES.md describes, but could hurt a user.

1. **A field typed before the colon silently does nothing.** With
   `Fridge, must stay on: running 400, starting 1200, compressor`, a 900 W griddle and
   `continuous 1000, surge 2000`, "Unplug any ONE" offers `Fridge, must stay on (compressor)`.
   Likewise, the taco truck with `Blender, restarted by hand: running 700, …` is SAFE, where the real
   mark makes it NOT SAFE, though the warning does list the blender. Should such a name be refused,
   or get a reminder?
2. **A load that's lost from the file can give SAFE.** The taco truck with `surge 5000` is NOT SAFE,
   but cut short before the griddle's line it's SAFE, with no reminder. A cut just before
   `, must stay on` gets that fridge offered. And `# 2 fryer: running 900, …`, typed for `#2 fryer`,
   is left out with a reminder on standard error alone, so a saved answer doesn't show it. Should the
   answer itself carry that reminder?
3. **There's no next step if what must stay on is too much by itself** (the open question in
   NOTES.md). Take `continuous 1000, surge 2000`, a 400 W fridge and a 900 W griddle that must stay
   on, and a 1500 W kettle. It says that the continuous limit is exceeded by 1800 W, and gives no
   list. Should it name those two, and say that alone they're 300 W over?
4. **A 21st appliance can make the list far longer.** Take `continuous 3400, surge 4200`, the taco
   truck's fridge set to stay on, a 1500 W griddle, a 1500 W fryer, and then 100 W lights. With 17
   lights you unplug the griddle and the fryer. With 18 you unplug all 18 lights, though those two
   would still do. The ticket asks for this.
5. **A line crossed out with `;` is counted.** With `surge 5000` and `; Griddle: …`, the taco truck is
   NOT SAFE, and the fridge and the freezer are offered along with `; Griddle`. Should that be refused,
   as `//` is?
