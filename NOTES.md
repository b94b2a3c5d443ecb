# Notes

## Rules that must always hold
1. An order that I'm given never overloads my generator, at any step or later in the day, whichever
   compressors restart and whenever they do.
2. The order has every appliance that I listed, exactly once.
3. I'm never told that my setup is impossible when some order would work.
4. The spare capacity that I'm shown is what's really left at the worst moment. For a numbered step,
   that's as its appliance starts. For the rest of the day, it allows for the worst restart of a
   marked appliance, which is one whose line says `restarted by hand`.
5. If my truck is too much, I'm told each limit that it exceeds, and by exactly how much. No order
   could do with less. The same goes for what must stay on, if that's too much by itself.
6. If I unplug what I'm told to, the rest works, marked restarts included.
7. With up to 20 appliances in all, I'm never told to unplug more of them than I have to, given what
   must stay on.
8. A mistake in my file is pointed out. It's never skipped or guessed at.
9. When I'm told SAFE, restarting an appliance never overloads my generator, whichever compressors
   restart. If the warning lists it, I first switch off the steps shown, and then put them back in
   order. A marked appliance never needs that.
10. I'm never told to unplug an appliance that must stay on.
11. Saying what must stay on never changes the verdict, the order or any figure before the advice.

## Other rules

### The answer
- Restarts count against the surge limit only, even those by hand. The continuous limit applies to
  running watts.
- A load that's exactly at a limit is safe. The tool adds no margin of its own.
- Appliances that give back the same watts after starting keep the file's order. Every compressor
  gives back none, so compressors come after all the other appliances that surge.
- A file with no appliances is safe, and the tool says that there's nothing to switch on.
- A refusal goes to standard output. It has no order, so that nobody follows an unsafe one, and no
  warning about restarts.
- If several steps reach the highest load, a refusal names the first. If only marked restarts reach
  it, it names the first of those in the best order. Both lists of what to unplug follow that order.
- If anything must stay on, a refusal's advice begins by saying that it isn't offered, even if
  unplugging it wouldn't have helped, or there's no list.

### The file
- A file is UTF-8, with LF or CR LF line endings. A control character within a line is refused, even
  in a comment, unless it's a tab. So is a mark that changes the direction of text.
- Keywords ignore case. Any run of spaces, of any kind, is read as one space, and invisible
  characters are passed over.
- A file has exactly one generator line, anywhere in it, and its surge limit is at least its
  continuous limit. No appliance can be named "Generator".
- Watts are digits alone, from 0 to 2^63 - 1. Fractions, units and commas are refused.
- A field that's out of its place, written twice or unknown is a mistake. So is `restarted by hand`
  on a compressor.
- Only the first mistake in a file is reported, with its line number.

### Names
- Names need no quotes, have no limit on their length, and are printed as they were typed.
- Two names are the same if they differ only in case, runs or kinds of spaces, invisible characters,
  or a separate dot above an `i`. Other accents tell names apart.
- Words that a name may not have are found anywhere in it, even in `must stay online`, whatever their
  case, runs of spaces or invisible characters. A field's words are refused even if the line also has
  that field. If the line is also badly formed, or is two that have run together, that's the mistake
  that's reported.

### Comments, and lines that have run together
- A `#` alone on its line is a comment. A `#` or `//` further into a name is part of it.
- A line that begins with `;`, `--`, `/*` or a full-width `＃` isn't crossed out. That's the start of
  a name, and the appliance is counted.
- A name may have colons and commas, but not one that's followed by watts, as in `: running 400` or
  `, surge 6500`. Nor may it have two numbers along with both `running` and `starting`, or both
  `continuous` and `surge`. Such a name has watts, and is refused as two lines that have run
  together.
- So is a comment that has watts, and then ends with an appliance's line, with any of its endings.
- Any other comment that has watts is a comment. It gets a reminder that they aren't counted, on
  standard error alone. The verdict and the exit code don't change.
