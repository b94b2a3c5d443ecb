# Notes

## Open questions about the spec
- **Do compressors that restart together count against the continuous limit?** We say no. A restart
  is as brief as any other start, so it counts against the surge limit, and the continuous limit
  applies to running watts. An owner whose generator can't take repeated surges can set the surge
  limit to the continuous one.
- **Can two appliances be starting by hand at once?** We say no. "One at a time" means that the
  owner lets each settle before the next, and that only compressors restart by themselves. Anything
  else that does, such as a water pump, has to be listed as a compressor.
- **Is a load that's exactly at a limit safe?** We say yes. The tool adds no margin of its own.

## Rules that must always hold
1. An order that I'm given never overloads my generator, at any step or later in the day, whichever
   compressors restart and whenever they do.
2. The order has every appliance that I listed, exactly once.
3. I'm never told that my setup is impossible when some order would work.
4. The spare capacity that I'm shown is what's really left at the worst moment.
5. A refusal names each limit that's exceeded, and by how much. No order could do with less.
6. If I unplug what I'm told to, the rest works.
7. A mistake in my file is pointed out. It's never skipped or guessed at.
