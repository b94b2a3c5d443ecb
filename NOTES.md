# Notes

## Open questions about the spec
- **Do compressors that restart together count against the continuous limit?** We say no. A restart
  is as brief as any other start, so it counts against the surge limit, and the continuous limit
  applies to running watts. An owner whose generator can't take repeated surges can set the surge
  limit to the continuous one.
- **Can two appliances be starting by hand at once?** We say no. "One at a time" means that the
  owner lets each settle before the next, and that only compressors restart by themselves. Anything
  else that does, such as a water pump, has to be listed as a compressor.
- **Is a load that's exactly at a limit safe?** We say yes. The tool adds no margin of its own.
- **Is `# Cold things Fridge: running 400, starting 9200, compressor` a mistake?** It may be an
  appliance that's left out on purpose, or a comment that has lost its line break, and the two look
  the same. We leave it out and say so. To refuse it, leaving one out would need a mark of its own.
  The reminder is on standard error, so an order that's saved or printed says SAFE without it.
- **Should `#Fridge: ...`, with no space, leave the fridge out?** We say no, so that `#2 fryer` is
  never lost. But an owner who meant to leave it out may be told NOT SAFE, with `#Fridge` in the
  list of what to unplug. `## Fridge` and `// Fridge` are names too. We could refuse such names.
- **Should a name be allowed to hold numbers and commas?** We say yes, for names like
  `2-door 12 V compressor fridge`. But if `Fridge: 400, 9200, compressor` lacks its keywords and
  also runs into the next line, it's read as part of that line's name, and the verdict can be SAFE.
  To rule that out, names would need quotes or a short limit on their length.
- **When several appliances have to go, should we pick the fewest, or spare the fridges?** We do
  neither. With 3000 W continuous, a 2900 W oven that starts at 3000 W and seven 500 W warmers, we
  unplug all seven, where the oven and one warmer would do. Compressors come late in the order, so
  they tend to be picked. Finding the fewest would take a search.

## Rules that must always hold
1. An order that I'm given never overloads my generator, at any step or later in the day, whichever
   compressors restart and whenever they do.
2. The order has every appliance that I listed, exactly once.
3. I'm never told that my setup is impossible when some order would work.
4. The spare capacity that I'm shown is what's really left at the worst moment.
5. A refusal names each limit that's exceeded, and by how much. No order could do with less.
6. If I unplug what I'm told to, the rest works.
7. A mistake in my file is pointed out. It's never skipped or guessed at.

## Other rules
- Appliances that give back the same watts after starting keep the file's order. Every compressor
  gives back none, so compressors come after all the other appliances that surge.
- A refusal prints no order, so that nobody follows an unsafe one. It goes to standard output.
- If several steps reach the highest load, a refusal names the first. Both lists of what to unplug
  follow the best order, and the list of several keeps each appliance that still fits in its turn.
- A file has exactly one generator line, anywhere in it, and its surge limit is at least its
  continuous limit. No appliance can be named "Generator".
- A file with no appliances is safe, and the tool says that there's nothing to switch on.
- Watts are digits alone, from 0 to 2^63 - 1. Fractions, units and commas are refused.
- Keywords ignore case, and names that differ only in case count as the same name.
- Any run of spaces, of any kind, is read as one space, and invisible characters are passed over. So
  names that differ only in those count as the same name too. A name is printed as it was typed.
- A file is UTF-8, with LF or CR LF line endings. A control character within a line is refused, even
  in a comment, unless it's a tab. So is a mark that changes the direction of text.
- `#` with no space after it begins a name, as in `#2 fryer`.
- A name may have colons and commas, but not one that's followed by watts, as in `: running 400` or
  `, surge 6500`. Nor may it have two numbers along with both `running` and `starting`, or both
  `continuous` and `surge`. Such a name has watts, and is refused as two lines that have run
  together.
- So is a comment that has watts, and then ends with an appliance's line.
- Any other comment that has watts gets a line on standard error, which says that they aren't
  counted. The verdict and the exit code don't change.
- Only the first mistake in a file is reported, with its line number.
