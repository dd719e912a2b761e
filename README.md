# Search the Right Manual

This page searches a manual for the release that you use, so that you don't land on features that
you don't have. It finds a setting by any name that it has had, and it can translate an old settings
file or script to your release's names. The manual covers six releases of Sprig, a made-up
greenhouse controller.

It runs in the browser with no server. It's written in Stet, whose pages are experimental, and it
has only been tried in Chromium. To start it, run the first of these in this folder, and open the
address that it prints.

    stet run --watch    # serves the page
    stet release        # writes the site to site/dist, to be served at the top of a site

## Searching

Pick your release and type. Say that you run 2.0, and have read about `reservoir_reserve` somewhere.
Pick 2.0 and search for that, and you get this note and this result:

> In 2.0, this setting is called `tankLowMark`
>
> `reservoir_reserve` is a later name for it, used in 5.0–6.0.
>
> Found 1 section in Sprig 2.0.
>
> **Drawing from a water tank**
>
> Fit a float sensor to your tank or rain barrel. When the water drops to the percentage in
> **`tankLowMark`**, Sprig stops the pump so that it never runs dry, and sends you an alert.

Results are grouped by chapter. Each opens its whole section, with a tab for each wording that it
has had and the changes from the one before. Sections that match only in other releases are listed
to the side.

## Translating

Clear the search, pick 6.0, open the tab "Translate settings or a script", and paste this:

    dryLevel = 35
    pumpMinutes = 10
    SMSGatewayURL = example

It comes out like this, with the report "Changed 2 lines, held 1, flagged 0."

    watering.start_below = 35
    watering.longest_run = 600
    # SMSGatewayURL = example

The pump's time is now in seconds. The last line is *held*, or commented out, since 6.0 doesn't have
that setting. Read the report, which explains each line, and then take the text with Copy. Or press
"Accept changes" to put the changed lines into the box, so that the report lists what's left to do.

For a script, set "Written for" to the release that it came from. That matters because `sprig reset`
restarts the controller up to 3.0, but erases it from 5.0 on.

## What's proved

It's proved that the results contain only sections of your release, that a renamed feature is found
by any of its names, and that every excerpt is word for word. It's also proved that a translation
loses no line and reports every change, and that accepting one doesn't turn a restart into an erase.

The order of results, the spelling suggestions, the flags, Undo, Ctrl+Z and everything that the page
draws or copies are only tested. It isn't proved that a translated script does what it did.

In the rules below, only what follows *Proved* is proved, and all the rest is only tested. The
proofs are about the answers that the page is given. They suppose that memory doesn't run out and,
apart from the search's rule 8, that the code comes to an answer.

## The rules of the search

The proofs hold for any manual, query and release, once the index has been built. Rules 1 to 8 are
claims on `search`, in site/src/search/search.stet, under the same numbers.

1. **The main results contain only sections that exist in the chosen release.**
   - *Proved:* that, and that each is listed once, under its own chapter.

2. **A renamed feature is found by any name it has had,** or will have, in any case and with any
   separators. That includes the settings file, `sprig.ini` up to 3.0 and then `sprig.toml`.
   - *Proved:* whatever is typed beside a whole name, every section that has the feature's name in
     your release is listed, and counts as having the name's words. The name needs a letter or a
     digit, and has to be set apart by a space or by any mark but a hyphen.
   - *Proved:* a note gives the feature's name in your release, or says that it has none there.
     Every note is right about whether the typed name is an older or a later one, and about when the
     feature arrives, was removed or comes back.
   - *Proved:* a name that two features have had, such as `sprig reset`, gets the "Take care"
     warning and a note for each. So does any form of a word that only that name has, unless it's an
     ignored word. In Sprig that's just "reset".
   - *Tested:* such a word stands for both features in every release, whatever else it matches. A
     name typed without spaces means only its feature, and one beside a hyphen is still found. Each
     of Sprig's names leads to the section that explains it. A note lists the feature's other names,
     and no note or warning is uncalled for or about the wrong name.

3. **Every excerpt is word for word from the section it points to,** as your release words it.
   - *Proved:* it's one unbroken stretch of one paragraph, bullet or example: all of it, or at least
     100 bytes. It cuts no word in two, and records which ends were cut.
   - *Proved:* every match in it or in the heading is highlighted, nothing else is, and no letter
     changes. A match is the name of a feature that the query stands for, or a word that one of the
     other typed words stands for.
   - *Proved:* unless it's found by its chapter's title, every result has something highlighted, and
     if the body has a match then the excerpt shows one, in full up to 100 bytes.
   - *Tested:* which match it shows, and that none of Sprig's excerpts is blank.

4. **The count under each release is the number of results that you get when you pick it.**
   - *Proved:* that, and that the advice when nothing matches names just the releases with results.

5. **A section with every word is listed as a full match, and one that lacks any never is.**
   - *Proved:* that, by the section's text and not by the index. One with none of the words isn't
     listed, unless by rule 2, for a name that's all ignored words.
   - *Proved:* a section has your word if its text has a form of it, or a longer word that starts
     with it. Longer words don't count for a word that the manual hyphenates, or for a letter after
     °. A name that's typed without spaces goes by rule 2 alone.
   - *Proved:* a section lacks your word if neither its text nor its chapter's title has a form of
     it or a word that starts with it, and it names no feature that the word could stand for. That's
     one with those letters in any of its names, or one that the word gets a warning for.
   - *Tested:* the summary says if no result has every word, and how many do if only some have.

6. **You get the closest matches, or else your own wording of them.** The closest matches are the
   sections with the most of your words, in any release.
   - *Proved:* if your release has any of them, you get those. If it has none, but has every one of
     those sections in some wording, you get the ones that have at least one of your words there.
     Rule 2's sections are added and displace none, and nothing else is listed.
   - *Proved:* if you have results and none is among the closest, you're told which releases have
     those.
   - For example, in 3.0 `frost protection` finds "Cold snap protection", but `phone app` finds
     nothing, since 3.0 lacks one of its sections. Nor does `forecast` in 5.0, whose section lacks
     the word, or `--dry-run` in 1.0, whose section has only a part of the name.

7. **The list of other releases has just the sections that another release lists and yours
   doesn't.**
   - *Proved:* that, and that each leads to the nearest release that lists it, or the newer of two.
     What it says is true: when the section arrives, was removed or comes back, or that you do have
     it, in the same words or in others.

8. **A search always ends, and never panics.**
   - *Proved:* that, and the same of the list of other releases and of a spelling.
   - *Tested:* reading the manual's source, and building the index.

9. **Sections that never changed are collapsed** to their headings, in the results and the contents.
   The brief doesn't define that. Here it means present and identical in all six releases.
   - *Proved:* just those are called "never changed", and storing a wording once for several
     releases gives each its own text back.
   - *Tested:* the best result starts open even so.

Rules 10 to 14 are only tested, and the proofs above take the code's answers to them as given. It's
proved only that cutting a text into words loses no letter, and joins none across a space.

10. **Words** are made of A to Z and digits. Identifiers are split, so `temp` finds `ventOpenTemp`.
    - A word matches the words that it begins, so that results follow each key. That's how `roof ve`
      finds the vents, but the o of `o'clock` also matches every word that starts with one. A lone
      letter straight after ° matches only that letter.
    - A word's forms go by regular endings, on words of three letters or more. So `going` doesn't
      find "go", and `evening` does find "even".
    - Words such as "how" and "the" are ignored unless that's all there is. So are 've, 'll, 're, 'd
      and 'm after a letter, with a straight or a curly apostrophe.
    - An unknown word of four letters or more gets a "Did you mean" if it's one slip from a word of
      some section.

11. **Hyphens** can make one word of two.
    - A word that any release writes with hyphens between letters also counts as one word. Typed
      without spaces, as `Wi-Fi`, `WiFi` or `wifi`, it means only that word and its forms. Each part
      still finds it, and so does its beginning, such as `wif`.
    - Two words with just a hyphen between them mean one, if joined they spell the very word that
      some release has. So `e-mail` is `email`, and gets no spelling, but `e-mails` stays two. Two
      numbers, as in `3-5`, are never joined, and nor are the words of a whole name. A name such as
      `--dry-run` still means its feature.

12. **A part of a name** is a guess at its feature, unless rule 2 covers it.
    - A query that's altogether a part of one, such as `holi`, means that feature in releases where
      no section has all its words.
    - In any other query, a word stands for each feature that has it as a whole word of a name, as
      in `holiday watering`. Sections with the feature's name then count as having the word, the
      name is highlighted, and the feature gets its note.
    - That leaves out ignored words, the words of a typed whole name, other forms such as
      `holidays`, and a word that matches any section of your release. 5.0 has "away" in other
      senses, so there `away watering` finds Autopilot only by "watering", and gets no note.

13. **A chapter's title** is matched when your words match its words one for one, in order, leaving
    out ignored words on both sides. That chapter comes first, with its title highlighted, and lists
    all its sections in your release: those that have every word, and then the rest in reading
    order, with their opening words. They're all full matches, so no spelling is suggested, and
    other chapters' sections need every word, or a feature whose whole name was typed.

14. **The order** is otherwise by how many of the words a section has, then by a feature that they
    stand for, then by words in its heading, and then by more and rarer matches. Each chapter goes
    where its best result does.

The address holds the query, the release and the open section. The release that you pick is
remembered, and a link to another doesn't replace it. A first visit starts at 3.0.

`/` or Ctrl+K goes to the search field. From there Enter goes to the best result, and the arrows to
the rest. The arrows are left to the browser while Shift, Ctrl, Alt or Meta is held.

## The rules of the translation

The proofs are claims in site/src/translate, and hold for any text, features and releases. They take
the code's word for what touches a name, how a command's spaces are kept, where an end comment
starts, and which lines are comments, headings, checks, continued or in the form of a time. Those
are tested against a slow translation that shares no code with it, as is most of the rest. So is
that no line is held without cause, and that a translation doesn't panic.

1. **Every name becomes the picked release's name for that feature,** in quotes too. That covers
   settings, commands, flags and files. Names like Autopilot stay.
   - *Proved:* that, except in a comment or on a held line. `sprig reset` is taken for what it was
     in the "Written for" release, so that has to be right. A name that starts inside another isn't
     covered, but Sprig has none that could.
   - *Tested:* a name has to be spelled exactly, but any spaces or tabs may part a command's words,
     and are kept. It doesn't count if a letter or digit of any script, _ or - touches it, or a dot
     joins it to one. A changed name makes no new one with its neighbors. Nothing but `sprig reset`
     depends on "Written for".

2. **A time lasts as long as before.** Between `pumpMinutes` and its later names, the value is
   multiplied or divided by 60.
   - *Proved:* if a name that's followed by = is changed to one with another unit, its number is
     converted exactly.
   - *Tested:* Sprig's names have the right units. The line must be just the name, = and up to nine
     digits, with any spaces or tabs and any comment. A # that touches the number starts no end
     comment, so names after it count. They may name the setting again, but
     `10# was pumpMinutes = 5` gives a second time, in another form.

3. **No line is lost, added or moved, and comments stay as they were typed.**
   - *Proved:* a comment line comes out as it was, and has no entry. A held line only gets "# " in
     front. In any other, nothing changes but names and times, and nothing in its end comment.
   - *Tested:* a comment line is one whose first mark is #. An *end comment* starts at a line's
     first # that follows a space or a tab, outside single or double quotes. Nothing in it holds a
     line or makes a guard, but a final backslash still joins lines. A quote that isn't closed runs
     to the end of its line. A backslash escapes a quote, except within single quotes.

4. **A line that can't be translated safely is held.**
   - *Proved,* by rule 1: one with a feature that the picked release lacks, or with
     `sprig reset` when "Written for" is "Not sure" or 4.0.
   - *Tested:* one with a pump time that needs converting, but is missing, has another form or isn't
     whole minutes, and one with `lampHours` going to a later name, or the reverse.

5. **One bed's setting is never left to apply to others.**
   - *Proved:* a release without beds, which is 1.0, holds every heading. Under a held heading,
     every line that names a setting is held.
   - *Tested:* so is any `name = value` there, with those spaces. Other releases hold a heading only
     as they would any line, such as `[cucumbers]#SMSGatewayURL`.
   - *Tested:* a *heading* is anything but blanks in one pair of square brackets, alone on its line
     but for a comment, unless it's a shell's test. A test has a space or a tab after its opening
     bracket, and then a $, an =, or a space, a dash and a letter from A to Z in a row, in either
     case. So `[ -f sprig.ini ]` and `[ bed 1 -tomatoes ]` are tests, but `[ bed 1 - tomatoes ]`,
     `[bed -a]` and `[cold-frame #2]` are headings.

6. **Lines that a backslash joins are held together.**
   - *Proved:* two such lines are both held, or neither is, unless one is a comment.
   - *Tested:* the backslash has to be the very last character. A comment joins the next line if it
     ends in one too.

7. **Everything below a held check is held,** to the end of the text. That check is called a guard.
   - *Proved:* below a guard, every line is held, blank or a comment.
   - *Tested:* a check has && or ||, even in quotes, or its first word is if, elif, else, while,
     until, for or case. That word ends at a space, a tab, a backslash or one of `;&|()<>`. Each
     entry gives the first guard's line number. A blank line is only held by rule 6.

8. **A doubtful line that isn't held is translated, and flagged.** This is only tested. It's one
   that:
   - sets a setting that another such line sets too, by any of its names, under the same heading or
     none. A line sets one if it starts with the name and =. Headings of the same name are the same.
   - is `name = value`, with those spaces, where no release has the name.
   - has the word "reset" in its end comment or outside a recognized name, in any case. So `--reset`
     and `${1:-reset}` are flagged, but not `preset` or `do_reset`.

9. **Every change is reported.**
   - *Proved:* just the lines that are held, changed or flagged have entries, and a changed line's
     entry lists each change. An entry only links to sections that the picked release has.
   - *Tested:* the counts and the reasons. Held lines come first, and there are 100 to a page. An
     entry links to a feature's section even where the release lacks the feature, as 1.0 does
     `--dry-run`.

10. **A text is refused just when it has more than 100,000 characters.**
    - *Proved:* that, counting Unicode code points, line breaks included.

## The rules of accepting and editing

The proofs are claims on `accept`, in site/src/translate/acceptance.stet, for any translation that
it doesn't refuse, and on `Editor.note_edit`, in editor.stet beside it.

1. **"Accept changes" alters only changed lines,** flagged or not, each to its translated form.
   - *Proved:* that, so a held line stays as you typed it. No line is lost, added or moved, and the
     text stays within 100,000 characters.
   - *Tested:* the button is beside the report's first line whenever that counts a changed line. It
     refuses only a text that would be too long, with a message that gives the limit. The box and
     "Written for" get what was accepted, which has the same translation, with the same lines held
     and flagged.

2. **Accepting doesn't turn a restart into an erase.**
   - *Proved:* straight afterward, each name that was put in means the feature that it was put in
     for, and each name on a line that stayed means what it did. That doesn't cover comments, a
     flagged "reset", or anything that you type or paste later.
   - *Proved:* every changed line is accepted, and "Written for" stays, unless a line would get a
     `sprig reset` that "Written for" would misread. Then that line may wait, or "Written for" may
     move, but only to the picked release.
   - *Tested:* "Written for" moves, and a message says so, unless a held line has `sprig reset` too.
     Then the lines that would get the name wait, still listed as changed, and a message asks you to
     mend the held line first. A name that an accepted line already had keeps its meaning.

3. **A "Written for" that the page chose lasts only until you edit the text.** A choice of your own
   applies to all that you put in the box, so check it for each new script.
   - *Proved:* just a "Written for" that accepting moved is marked as the page's, and it stays so
     through further acceptances. Once an edit is noted, a marked one is "Not sure", and any other
     is as it was.
   - *Tested:* every edit is noted, even pasting the same text, and picking another release isn't
     one. A message under the box says that the choice has ended, until you next choose, pick or
     accept.

4. **Undo takes back the latest acceptance.**
   - *Proved:* only that an edit, once it's noted, ends the offer.
   - *Tested:* it gives back the text and the "Written for" that you had, as your choice or the
     page's, whichever it was. It's offered until you use it, edit the text, pick another release or
     choose another "Written for". It outlasts searching, reading, the other tabs and the report's
     pages, even if Back or "Look in the 5.0 manual" changes the release.

The rest is only tested.

5. **Ctrl+Z and redo only give a text that the box has had** since "Accept changes", "Undo" or "Try
   an example" last changed it. Straight after such a press they do nothing, and Undo is still
   offered. The page keeps the last 1,000 steps itself, and a run of keys is one step. While the box
   is shown, these keys are the box's unless the search field has the focus. Redo is Ctrl+Shift+Z or
   Ctrl+Y, and isn't in the browser's menus.

6. **"Accept changes" and Undo each hand the focus to the other,** if they changed the box. If
   there's then nothing to accept, Undo leaves it on the report's first line. To reach them from the
   box, press Escape and then Tab.

7. **Your text is never stored or put in the address,** and nor is its "Written for" or what Undo
   keeps. They outlast a search, and last until a reload.

## Limits

- `statuses` doesn't find "status". A near miss of a name, such as `frost guards` in 3.0, doesn't
  find its feature.
- The translation reads lines, and knows neither the shell nor TOML. It misses a name that's put
  together, as in `$SPRIG wipe`, one that's split by quotes or over two lines, one straight after
  `\n`, and a key such as `start_below` under `[watering]`. Of those it flags only a whole "reset"
  and an unknown `name = value`. It also misses `sprig -y wipe`, and the headings `[[cucumbers]]`
  and `[cucumbers] ; north bed`, with no flag.
- It renames anything that's spelled like one of Sprig's names, such as the flag in
  `rsync --dry-run`, or the shell variable `$dryLevel`.
- A byte order mark can hide that the first line is a comment or sets something. A comment that's
  indented with no-break spaces is renamed.
- It converts no value but a pump time, and checks none. It doesn't rename files on your card, or
  rewrite a file's syntax between `sprig.ini` and `sprig.toml`.
- Other checks, such as `set -e` or an `if` in the middle of a line, aren't recognized. If one of
  those is held, or a command that it would have checked, the lines below still run.
- A held line is only commented out, which can leave an `if` above it without its body or its `fi`.
  And translating back doesn't release it.
- A new text's report opens at the page that the old one was on.
- A long translation is only drawn near where you've scrolled to, so take it with Copy. At the
  limit, a key takes about a fifth of a second, and longer if there are tens of thousands of lines.
  Ctrl+Z can then take over a second, and each step that it keeps takes up to 200 KB.

## The code

To check it all, run `stet prove --thorough` and `stet test --thorough --scripts`. The message for a
browser that won't copy has no test.

| In site/src | What's there |
|-|-|
| sprig/ | The manual, in manual.txt, and its features' names |
| manual/ | Releases, sections and features, and the reader of the manual's source |
| search/ | Words, the index, queries, ranking and excerpts. letters.stet and matching.stet only define what the claims mean |
| translate/ | Finding names, held and flagged lines, the report, accepting, and the box's state in editor.stet. faithful.stet only defines what the claims mean |
| search/proofs/, translate/proofs/ | The lemmas and invariants for the folder above, kept out of the way of its code |
| app.stet, keys.stet, views/ | The page. Nothing else has vars or views |
| app.tests, page_tests/ | The tests that open the page, by subject. Other tests are beside their code, and each model.tests is a slow version to compare with |

Building the page stops if two sections have one id, a feature's history is out of order, a stretch
of code lies outside its text, or the manual mentions a feature in a release that lacks it. That a
line's changes are in order, don't overlap and have no line break is checked whenever one is made.

The page uses Stet's look and parts. It draws excerpts and the translation itself, since they mark
words, and code_view only marks whole lines.
