# Reviews

## 2027-01-08, at c18a2f3

Three small bugs, and five cases for the owner to decide. The first of those five could do the most
harm, since it can end in an erased controller.

### What I tried

All of it on the built site, in Chromium.

- 1,788 searches, with every name in every release, against a separate reading of manual.txt: the
  sections, excerpts, notes and the picker's counts. Then about 90 by hand, and odd addresses.
- Every name from each release to each other, through Copy, "Accept changes" and "Undo".
- A double click and a held Enter on those buttons, Ctrl+Z and redo around them, and Back.
- Scripts and settings that only look like what it translates, and pasted invisible characters.
- Thirteen shapes of text near 100,000 characters. The slowest paste or press took 3 s. Pasting
  500,000 lines, which it refuses, took 28 s.

I found nothing else wrong but what follows. "Written for" is "Not sure" unless it's given.

### Bugs

1. **A correct pump time is commented out if its comment has the setting's other name.**
   - Input: in 6.0, `watering.longest_run = 600 # was pumpMinutes`. Likewise
     `maxRunSeconds = 600 # was pumpMinutes` in 6.0, and `pumpMinutes = 10 # maxRunSeconds in 3.0`
     in 2.0.
   - Right: the line isn't held, and keeps its number. No time needs converting, and README.md says
     that the comment "may name the setting again" unless it gives a second time. In 6.0,
     `pumpMinutes = 10 # is maxRunSeconds later` is translated.
   - Seen: "Changed 0 lines, held 1, flagged 0.", and Copy gives the line with "# " in front, so the
     pump's limit is no longer set. In 6.0 the entry says that the line has the wrong form, and to
     "multiply an older value by 60", though 600 is right already. A test in line.tests expects such
     a line to be held.
2. **A byte order mark hides what the first line is.** A file that's saved as "UTF-8 with BOM" starts
   with one, and the page already allows for it before a heading. Here ‹BOM› is U+FEFF, in 6.0.
   - Input: `‹BOM›dryLevel = 10`, and then `soilDryLevel = 20`. Right: both are flagged as setting
     the same thing, as they are without the mark. Seen: both become `watering.start_below`, with
     "flagged 0". Nor is `‹BOM›venttemp = 24` flagged.
   - Input: `‹BOM›# dryLevel tuned in May`. Right: it's left alone and never reported, since its first
     mark is #. Seen: it's renamed and reported, and "Accept changes" rewrites it in the box. A
     comment that's indented with no-break spaces is renamed too.
   - Input: `‹BOM›pumpMinutes = 10`. Right: it becomes 600. Seen: it's held as not being "just the
     name, = and up to nine digits", with nothing visible to mend.
3. **`statuses` doesn't find "status".**
   - Input: search for `statuses` in 3.0.
   - Right: the three sections that `status` finds. README.md says that a word matches its forms by
     regular endings, and `addresses` and `gases` do.
   - Seen: "Nothing in the 3.0 manual matches. Nor does anything in the other releases."

### For the owner to decide

Each of these follows README.md, but could hurt a user.

1. **Should a "Written for" that accepting chose apply to what's typed next?** In 6.0, accept
   `sprig wipe`. "Written for" becomes 6.0, with a message. Now paste a second old script over it,
   `sprig save a` and `sprig reset`. The message goes, and that restart comes out as `sprig reset`,
   which erases, with no entry in the report. Before accepting, it would have been held with a
   warning, and the user never chose 6.0. It happens within one text too: written for 2.0, accept
   `sprig wipe` above `# sprig reset`, and then take off the #. The report is empty, and both erase.
2. **Should holding a line leave the next one to run unguarded?** In 1.0, `sprig upgrade --dry-run &&`
   is held, but `sprig upgrade` on the next line isn't, so the script upgrades with no check. Only
   a backslash joins lines, and the report doesn't mention the second.
3. **Should another program's words be renamed?** In 3.0, `rsync --dry-run` becomes `rsync --pretend`,
   and `service sprig restart` becomes `service sprig reset`. In 6.0, the shell's `dryLevel=35` and
   `"$dryLevel"` become `watering.start_below=35` and `"$watering.start_below"`, which don't work.
   They're listed as ordinary changes, and "Accept changes" takes them off the list with the rest.
4. **Should a name or a heading that's narrowly missed be flagged?** None of these is:
   - In 6.0, `printf "dryLevel = 35\npumpMinutes = 10\n" >> sprig.ini` is listed as changed, but
     keeps `pumpMinutes = 10`, since the n of `\n` touches it.
   - In 6.0, written for 2.0, `sprig -y wipe` and `$SPRIG save` stay, with an empty report.
   - In 1.0, `[cucumbers] ; north bed` and `[[cucumbers]]` aren't held, nor are their settings.
5. **Should a near miss of a name find its feature?** In 5.0, `away` lists "Using heaters safely" and
   "Erasing everything", and not Autopilot. In 3.0, `frost guards` finds nothing, and offers other
   releases for a section that 3.0 has. In 5.0, `CO₂` lists 23 sections, with the right one 15th.
