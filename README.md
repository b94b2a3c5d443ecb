# Generator Load Checker

This command is for the owner of a food truck. It finds an order for switching on your appliances
without overloading your generator, even if all the compressors that are on restart at the same
instant. If no order works, it says which limit is exceeded, by how much, and what to unplug.

## Running it

List your generator and your appliances in a file. This one is examples/tacos.txt:

    # A taco truck. All numbers are watts.
    Generator: continuous 5000, surge 6500

    Fridge: running 400, starting 1200, compressor
    Freezer: running 500, starting 1500, compressor
    Griddle: running 1800, starting 1800, no compressor
    Exhaust fan: running 600, starting 1800, no compressor
    Blender: running 700, starting 1400, no compressor
    Lights: running 150, starting 150, no compressor

From the project's folder, build the program and run it on that file:

    stet build -o tmp/loadcheck
    tmp/loadcheck examples/tacos.txt

It prints:

    SAFE in this order. Let each appliance settle before you switch on the next.

    Step  Switch on             Continuous spare  Surge spare
       1  Exhaust fan                     4400 W       4700 W
       2  Blender                         3700 W       4500 W
       3  Fridge (compressor)             3300 W       4000 W
       4  Freezer (compressor)            2800 W       2500 W
       5  Griddle                         1000 W        700 W
       6  Lights                           850 W        550 W
          Rest of the day                  850 W        550 W

    Surge spare is what's left if all the compressors that are on restart at once.

    Starting one of these again later could overload the generator.
    Switch off the steps shown, start it, then switch them back on in order:

      Appliance    Over by  Switch off first
      Exhaust fan    650 W  steps 5 to 6
      Blender        150 W  step 6

With `surge 5000` in the file, it prints this instead:

    NOT SAFE in any order.

    The surge limit of 5000 W is exceeded by 950 W.
    Even in the best order, the load reaches 5950 W
    when Lights starts just as the compressors that are already on restart.

    Unplug any ONE of these, and check again for the order:

      Appliance             Running  Starting
      Fridge (compressor)     400 W    1200 W
      Freezer (compressor)    500 W    1500 W
      Griddle                1800 W    1800 W

It exits with 0 for a safe order, 1 if there is none, 2 for a mistake in the file or the command
line, and 3 if the output couldn't be written.

## Writing your file

The file has one line for the generator and one for each appliance, and all its figures are whole
watts. The generator's `continuous` limit is what it can supply all day, and its `surge` limit is what
it can supply for a moment. An appliance's line has a name, a colon, and then these fields in order,
with commas between them:

1. `running` is its steady load.
2. `starting` is its whole load as it starts, so that's at least `running`.
3. Write `compressor` for anything that restarts by itself, even a pump, and `no compressor` for the
   rest.
4. After `no compressor`, add `restarted by hand` if you start it again during the day. This page
   calls such an appliance *marked*. See "Starting an appliance again".
5. Add `must stay on` if you can't unplug it. See "What must stay on".

**Each line counts once, whatever its name says, so two fridges need two lines.** The taco truck is
still called SAFE if you rename its fridge `2 x Fridge`, because just one is counted. With a line for
`Fridge 1` and another for `Fridge 2`, it's NOT SAFE by 650 W.

## Starting an appliance again

Mark each appliance that you restart during the day, by adding `restarted by hand` to its line:

    Blender: running 700, starting 1400, no compressor, restarted by hand

SAFE then means that you can start it again at any time, with everything else on, even as all the
compressors restart. Start just one appliance by hand at a time. The surge spare for "Rest of the
day" allows for the worst marked restart, while the order and the numbered steps' figures don't
change. If a marked restart could exceed the surge limit, the truck is NOT SAFE, and what you're told
to unplug leaves room for it. With its blender marked, the taco truck needs `surge 6650`.

A compressor can't be marked, since its restarts are already counted.

If starting an unmarked appliance again could exceed the surge limit, a SAFE answer ends with a
warning, like the one above. The exit code is still 0. "Over by" is the overload if you switch
nothing off, and the steps are the last ones of the order, as few as will do. So to restart the
exhaust fan, switch off the griddle and the lights, start the fan, and then switch on the griddle and
the lights again, letting each one settle. An appliance that isn't listed needs nothing switched off.

## What must stay on

If you can't unplug an appliance, end its line with `must stay on`:

    Fridge: running 400, starting 1200, compressor, must stay on
    Mixer: running 700, starting 1400, no compressor, restarted by hand, must stay on

You're never told to unplug such an appliance. With `surge 5000`, and a fridge and a freezer that
must stay on, the taco truck's refusal ends:

    What must stay on isn't offered below.
    Unplug any ONE of these, and check again for the order:

      Appliance  Running  Starting
      Griddle     1800 W    1800 W

If what must stay on overloads the generator even with nothing else on, there's no list. With
`continuous 2000, surge 2500`, the same truck's refusal ends:

    What must stay on isn't offered below.
    By itself it's too much for the generator, so unplugging other things can't help.
    With nothing else on, it exceeds the surge limit by 200 W.

There's such a line for each limit that it exceeds, `continuous` first. The figures are those that a
file with only those appliances would get: in their best order, with their marked restarts.

The field never changes the verdict, the order or any figure before the advice. A SAFE answer's
warning may still have you switch such an appliance off for a moment.

## The fine print on names and comments

- Give each appliance its own name. Case doesn't tell names apart, and `I`, `i`, `İ` and `ı` count as
  one letter, so `Kır` and `Kir` are one name too.
- To leave an appliance out, begin its line with `#` and a space. The tool reminds you of each such
  line on standard error, in case it's an accident.
- A `#` straight before a digit doesn't leave a line out: `#2 fryer` is a name, and is counted. A
  line that begins with `//`, or with `#` and then anything but a space or a digit from 0 to 9, is
  refused as a mistake.
- A name with `(compressor)` in it is a mistake if its line says `no compressor`. `Air compressor` and
  `Fan (no compressor)` are good names.
- A name with `restarted by hand` or `must stay on` in it is a mistake, since those words belong at the
  end of the line. Other wordings, such as `always on`, are just part of the name, and do nothing.
- Give each appliance and each comment a line of its own.

## How it chooses

A compressor may restart at any time, so its starting watts stay reserved once it's on. Any other
appliance gives back its extra starting watts when it settles. Those that give back the most go
first, while there's the most room. That takes one sort, and no search.

What must stay on is never on a list to unplug. If unplugging one of the others isn't enough, it names
several. For a truck of up to 20 appliances in all, it tries every list of the others that leaves the
rest safe, and picks:

1. The fewest appliances.
2. Of those lists, the fewest compressors.
3. Of those, the one that keeps what comes earlier in your file. Of two lists, it takes the one that
   keeps the first appliance on which they differ.

For more than 20 appliances, it keeps what must stay on first. Then it goes through the best order,
and keeps each of the others that's safe together with all that's been kept, marked restarts
included. That list works too, but it may be much longer than it has to be.

## What's proved, and what's tested

The rules below are proved for any generator and any list of appliances. They cover working out the
answer. Reading each line of your file and wording the answer are only tested. They assume that you
start one appliance at a time, and let it settle. src/safety.stet defines "safe", which includes
restarting any one marked appliance.

### Proved of the order

- An order that's called safe stays within the surge limit at every step and for the rest of the day,
  whatever the compressors do. It stays within the continuous limit whenever nothing is starting.
- Starting a marked appliance again stays within the surge limit too, whatever the compressors do.
- So does starting an unmarked one again. If it has a warning, you have to switch off the steps shown
  first, and then put them back in order.
- The warnings are for exactly the unmarked appliances whose restart could exceed the surge limit, in
  the order of their steps. Each "Over by" is exact, and switching off fewer of the last steps
  wouldn't do.
- The order has every appliance exactly once.
- If any order is safe, the one that's chosen is.
- Each figure for spare capacity is exact. For a numbered step, the surge spare is for the moment its
  appliance starts. For the rest of the day, it allows for the compressors and the worst marked
  restart, but not for an unmarked one.
- Each overload in a refusal is exact, and no other order has a smaller one.
- Saying what must stay on doesn't change the verdict, the order, any figure for spare capacity or
  the whole truck's overloads.

### Proved of what to unplug

- An appliance that must stay on is never on either list.
- You get a list unless what must stay on has no safe order by itself. Then no list would work.
- When there's no list, what must stay on is over at least one limit by itself. Each figure for that is
  exact, and no order of those appliances has a smaller one.
- "Unplug any ONE" has exactly those of the other appliances that are enough: without that one, the
  rest have a safe order.
- You get "Unplug ALL" only when no one of them is enough. What it leaves has a safe order, and with
  any one of the list put back, it has none.
- With up to 20 appliances in all, no shorter list of the others would do, and nor would one as short
  with fewer compressors. Any tie that's left keeps what comes earlier in the file, given that no name
  is repeated.

### Proved of the command, for any file

- A file gets a verdict only if every line was read and no mistake was found. If one is found, the
  exit code is 2.
- The verdict is for the generator and the appliances that were found on those lines, with none
  lost, added or counted twice.
- Unless the output is lost, the exit code for a verdict is 0 if any order is safe, and 1 if none is.
- The exit code is 3 exactly when writing the answer or the help fails.
- It never panics. That doesn't cover running out of memory or time.

### Only tested

- Each line is understood: its name, its watts, whether it's marked or must stay on, and whether it's
  a comment or has a mistake. The tests replace and delete each byte of a small file, run lines of
  each kind together, cross them out, and retype them with odd spaces and invisible characters.
- A file that has no mistake is accepted, a repeated name or a second generator is refused, and a
  comment that has watts gets a reminder.
- A name that has a field's words, or a false `(compressor)`, is refused. The tests put those anywhere
  in a name, in any case, with odd spaces and invisible characters.
- The right names count as the same. The tests compare every letter with its other case.
- The answer is worded and printed correctly. That includes adding the warning to a SAFE answer, and
  naming the moment of an overload. On generated trucks of up to five appliances, every word and
  figure is compared with a model that tries every order and every set of restarts. The tests then
  follow each warning in the model, or unplug what a refusal names and run the command again. How the
  columns line up is checked on a few fixed trucks.
- What's printed, warning included, is the same with and without `must stay on`, up to the advice.
- The program finishes in good time on 200,000 appliances, even if half of them are marked, are listed
  or must stay on. So does its search among 20.
- A truck of more than 20 appliances gets the list that "How it chooses" describes, and each list is
  printed in the order for switching on.

A slip that leaves a valid file can't be noticed, such as 920 for 9200, a line or a field that's
missing, or stray text that ends up in a name. So check that the order lists everything that's aboard.

## Working on the code

The code is in src/, and each file begins by saying what it's for. main.stet reads the file with
truck_file.stet, gets the order from planner.stet, and has report.stet word the answer. unplug.stet
chooses the advice in a refusal. The tests in src/command/ run the whole command, and those in
src/reading/ cover names, comments and lost line breaks. To check a change, run:

    stet prove --thorough
    stet test --thorough --scripts

The spec functions and the slow models resemble the code that they check on purpose. Keep them apart
from it, or one slip would change both.
