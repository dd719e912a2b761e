# Reviews

## 2027-01-08, at c18a2f3

Three small bugs, and five cases for the owner to decide. The first of those five could do the most
harm, since it can end in an erased controller.

### What I tried

All of it on the built site, in Chromium.

- 1,788 searches, with every name in every release, against a separate reading of manual.txt: the
  sections, excerpts, notes and the picker's counts. Then about 90 by hand, and odd addresses.
- Every name from each release to each other, through Copy, "Accept changes" and "Undo".
- A double click and a held Enter on those buttons, Ctrl+Z and redo around them, and Back.
- Scripts and settings that only look like what it translates, and pasted invisible characters.
- Thirteen shapes of text near 100,000 characters. The slowest paste or press took 3 s. Pasting
  500,000 lines, which it refuses, took 28 s.

I found nothing else wrong but what follows. "Written for" is "Not sure" unless it's given.

### Bugs

1. **A correct pump time is commented out if its comment has the setting's other name.**
   - Input: in 6.0, `watering.longest_run = 600 # was pumpMinutes`. Likewise
     `maxRunSeconds = 600 # was pumpMinutes` in 6.0, and `pumpMinutes = 10 # maxRunSeconds in 3.0`
     in 2.0.
   - Right: the line isn't held, and keeps its number. No time needs converting, and README.md says
     that the comment "may name the setting again" unless it gives a second time. In 6.0,
     `pumpMinutes = 10 # is maxRunSeconds later` is translated.
   - Seen: "Changed 0 lines, held 1, flagged 0.", and Copy gives the line with "# " in front, so the
     pump's limit is no longer set. In 6.0 the entry says that the line has the wrong form, and to
     "multiply an older value by 60", though 600 is right already. A test in line.tests expects such
     a line to be held.
2. **A byte order mark hides what the first line is.** A file that's saved as "UTF-8 with BOM" starts
   with one, and the page already allows for it before a heading. Here ‹BOM› is U+FEFF, in 6.0.
   - Input: `‹BOM›dryLevel = 10`, and then `soilDryLevel = 20`. Right: both are flagged as setting
     the same thing, as they are without the mark. Seen: both become `watering.start_below`, with
     "flagged 0". Nor is `‹BOM›venttemp = 24` flagged.
   - Input: `‹BOM›# dryLevel tuned in May`. Right: it's left alone and never reported, since its first
     mark is #. Seen: it's renamed and reported, and "Accept changes" rewrites it in the box. A
     comment that's indented with no-break spaces is renamed too.
   - Input: `‹BOM›pumpMinutes = 10`. Right: it becomes 600. Seen: it's held as not being "just the
     name, = and up to nine digits", with nothing visible to mend.
3. **`statuses` doesn't find "status".**
   - Input: search for `statuses` in 3.0.
   - Right: the three sections that `status` finds. README.md says that a word matches its forms by
     regular endings, and `addresses` and `gases` do.
   - Seen: "Nothing in the 3.0 manual matches. Nor does anything in the other releases."

### For the owner to decide

Each of these follows README.md, but could hurt a user.

1. **Should a "Written for" that accepting chose apply to what's typed next?** In 6.0, accept
   `sprig wipe`. "Written for" becomes 6.0, with a message. Now paste a second old script over it,
   `sprig save a` and `sprig reset`. The message goes, and that restart comes out as `sprig reset`,
   which erases, with no entry in the report. Before accepting, it would have been held with a
   warning, and the user never chose 6.0. It happens within one text too: written for 2.0, accept
   `sprig wipe` above `# sprig reset`, and then take off the #. The report is empty, and both erase.
2. **Should holding a line leave the next one to run unguarded?** In 1.0, `sprig upgrade --dry-run &&`
   is held, but `sprig upgrade` on the next line isn't, so the script upgrades with no check. Only
   a backslash joins lines, and the report doesn't mention the second.
3. **Should another program's words be renamed?** In 3.0, `rsync --dry-run` becomes `rsync --pretend`,
   and `service sprig restart` becomes `service sprig reset`. In 6.0, the shell's `dryLevel=35` and
   `"$dryLevel"` become `watering.start_below=35` and `"$watering.start_below"`, which don't work.
   They're listed as ordinary changes, and "Accept changes" takes them off the list with the rest.
4. **Should a name or a heading that's narrowly missed be flagged?** None of these is:
   - In 6.0, `printf "dryLevel = 35\npumpMinutes = 10\n" >> sprig.ini` is listed as changed, but
     keeps `pumpMinutes = 10`, since the n of `\n` touches it.
   - In 6.0, written for 2.0, `sprig -y wipe` and `$SPRIG save` stay, with an empty report.
   - In 1.0, `[cucumbers] ; north bed` and `[[cucumbers]]` aren't held, nor are their settings.
5. **Should a near miss of a name find its feature?** In 5.0, `away` lists "Using heaters safely" and
   "Erasing everything", and not Autopilot. In 3.0, `frost guards` finds nothing, and offers other
   releases for a section that 3.0 has. In 5.0, `CO₂` lists 23 sections, with the right one 15th.

## 2027-01-08, at aeb6d37

A second review, of what the one above didn't try. Two more bugs, and three cases for the owner to
decide. The first bug damages the user's text. The code is the same, so the findings above stand.

### What I tried

All of it on the built site, in Chromium. I found nothing wrong but what follows.

- Every tab of every section in the drawer, from each release, against a separate reading of
  manual.txt: the text, the "yours" badge, the warning, and all 59 lists of what changed. Likewise
  each release's contents and badges, and the table of names.
- The box as an editor: typing, Tab, deleting and pasting over, with Ctrl+Z and redo afterward.
- Selecting a translation of up to 200 lines with the mouse, scrolling one of 3,000, a browser that
  won't copy, and the report's pages while the text changes.
- About 20 odd files and scripts, with nine-digit times, other line breaks, and text in quotes.
- Back and Forward around the drawer, queries with & # % and +, two tabs, and a damaged stored
  release. Screens 320 and 390 wide, and dark mode.
- About 110 searches by hand, and long ones. The whole manual as a query took 2.5 s, and a settings
  file of 93,000 characters took 23 s.

### Bugs

1. **Ctrl+Z after "Accept changes" adds text that was deleted earlier to the end of the box.**
   - Input: in 6.0, paste the first text into the box, select it all, and paste the second over it.
     Each ends in a line break. Press "Accept changes", and then Ctrl+Z. The focus can stay on "Undo".

     ```
     dryLevel = 20
     ventTemp = 30
     ```
     ```
     dryLevel = 35
     pumpMinutes = 10
     ```
   - Right: the box stays as it is, with "Undo" still offered, as it does when nothing was pasted
     over. Or it goes back to a text that it has had. Undoing shouldn't mix two files.
   - Seen: the box has the text below, and Copy gives all four settings. "Undo" is gone, and redo
     doesn't bring it back, so the second text can't be had again as it was typed.

     ```
     watering.start_below = 35
     watering.longest_run = 600
     dryLevel = 20
     ventTemp = 30
     ```
   - Without the final line breaks, line 2 becomes `watering.longest_run = 600dryLevel = 20`, and
     nothing is held or flagged.
   - It can turn a restart into an erase. Written for 2.0, paste the lines `sprig save a` and
     `sprig reset`, paste the line `sprig wipe` over them, accept, and press Ctrl+Z. The old script is
     added, "Written for" is now 6.0, and its restart comes out as `sprig reset`, with no entry.
   - Ctrl+Z does the same after "Undo", and after emptying the box and pressing "Try an example". It
     didn't when I had only corrected a character before accepting.
2. **A bed's heading with a dash in it is taken for a shell's test, if its brackets have spaces.**
   - Input: in 1.0, `[ bed 1 - tomatoes ]`, and then `dryLevel = 50`.
   - Right: both lines are held, as they are for `[ bed 1 tomatoes ]` and `[bed 1 - tomatoes]`.
     README.md says that anything in one pair of brackets is a heading, unless it's a shell's test.
   - Seen: "Changed 0 lines, held 0, flagged 0.", and Copy gives both lines as they were, so that
     bed's value would apply to every bed.

### For the owner to decide

1. **Should the body of an `if` be held when its first line is?** README.md warns that holding "can
   leave an `if` without its `fi`", which sounds like a script that won't run. But the body does run.
   In 6.0, the lines `if grep -q SMSGatewayURL sprig.ini; then`, `sprig wipe` and `fi` come out with
   only the first one held. Given that output and a stand-in for `sprig`, both sh and bash ran the
   erase with no condition, and only then stopped at `fi`. The report lists line 2 as a change, and
   doesn't say that it has lost its guard. This is like the && above, but can erase a controller.
2. **Should a note in a comment switch off a good setting?** In 6.0,
   `dryLevel = 35 # was 40 before lampHours went up` is held, so the dry level is no longer set. That
   follows README.md, but the entry speaks only of `lampHours`, which the line doesn't set.
3. **Should a new text's report start at its first page?** In 6.0, paste 250 lines of `dryLevel = 1`,
   and go to page 3. Paste `sprig reset` and 250 lines of `ventTemp = 1` over them. The report opens
   at line 201. Its first line counts the held one, but the entry and its warning are two pages back.
