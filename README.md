# Search the Right Manual

A documentation search that answers for the release you use. It covers six releases of the manual
for Sprig, a made-up greenhouse controller, and runs in the browser with no server. It's written in
Stet, whose pages are experimental. It has only been tried in Chromium.

    stet run --watch    # serves the page, and prints its address
    stet release        # writes the site to site/dist, to be served at the top of a site

## Using it

Pick your release and type. You get highlighted excerpts, grouped by chapter.

- **Names.** Try `cooling_setpoint` in 2.0. A note gives the name in your release, and every other
  that it has had. The settings file counts too: it's `sprig.ini` up to 3.0, and then `sprig.toml`.
  `sprig reset` has been the name of two commands, so it gets a warning and two notes.
- **Other releases.** The picker counts each release's results. Sections that match only in others
  are listed to the side, and never among your results.
- **Sections that never changed** are collapsed to their headings, in the results and the contents.
- **Reading.** A result opens its whole section, with a tab for each wording that it has had and the
  changes from the one before.
- **Translating.** While nothing is searched for, the third tab takes a settings file or a script,
  and shows it with your release's names, a Copy button and a report. "Accept changes" puts the
  changed lines into the box, so that the report lists what's left to do, and "Undo" takes that back.
- **Keys.** `/` or Ctrl+K goes to the field. From there Enter goes to the best result, and the
  arrows to the rest. The arrows are left to the browser while Shift, Ctrl, Alt or Meta is held.

The address holds the query, the release and the open section. The release that you pick is
remembered, and a link to another doesn't replace it. A first visit starts at 3.0. The text to
translate and its "Written for" last until a reload, and are never stored or put in the address.

## How it searches

- Identifiers are split into words, so `temp` finds `ventOpenTemp`. A word also matches its other
  forms, and the words that it begins. Words such as "how" and "the" are ignored unless that's all
  there is. Only A to Z and digits make words. Forms go by regular endings, on words of three
  letters or more, so `going` doesn't find "go", and `evening` does find "even".
- The endings 've, 'll, 're, 'd and 'm are ignored words when they follow a letter, with a straight
  or a curly apostrophe. A lone letter straight after ° matches only that letter, and begins no word.
- Any other short word still matches what it begins, so that results follow each key. That's how
  `roof ve` finds the vents, but it also lets the o of `o'clock` match every word that starts with
  one.
- A word that any release writes with hyphens between letters also counts as one word. Typed without
  spaces, as `Wi-Fi`, `WiFi` or `wifi`, it means only that word and its forms. Each part still finds
  it, and so does its beginning, such as `wif`. A name such as `--dry-run` still means its feature.
- Two words with just a hyphen between them mean one word, if joined they spell a word that any
  release has, so `e-mail` is `email`. No spelling is suggested for them. The words of a whole name
  are never joined this way, and nor are two numbers, as in `3-5`. It has to be that very word, so
  `e-mails` stays two.
- A section needs every word. If none in any release has them all, those with the most are shown,
  and the page says so. An unknown word of four letters or more gets a "Did you mean" if it's one slip
  from a word of some section.
- If that leaves your release with no results, though it has every section that the others find,
  you get those of them that have at least one of the words in your release's wording. So in 3.0,
  `frost protection` finds "Cold snap protection". They're partial matches, and a line names the
  releases where more of the words match. The picker's counts, the list of other releases and the
  advice when nothing matches all follow these results.
- That doesn't apply if your release lacks even one of those sections, so in 3.0 `phone app` finds
  nothing. Nor does a section qualify with none of the words, as for `forecast` in 5.0, or with only
  a part of a name that was typed without spaces, as for `--dry-run` in 1.0.
- A whole name is recognized in any case, with any separators, and among other words. Typed without
  spaces, it means only that feature.
- Every section that has that feature's name in your release is listed, whatever else you type.
  These are added after the other rules have chosen their results, and displace none. If only some
  results have every word, the summary says how many. The line about releases where more of the
  words match appears when you have results, but none is among the closest matches.
- A word that's in a name that two features have had, and in no other name, stands for both of them.
  In Sprig that's just "reset". It does so in any of its forms, in every release and whatever else
  it matches, and it gets both notes and the "Take care" warning of the whole name.
- What any other part of a name means is a guess. A query that's altogether a part of one, such as
  `holi`, means that feature in releases where no section has all its words. In any other query, a
  word stands for a feature if it matches no section of the chosen release, and is a whole word of a
  name that the feature has in any release, as in `holiday watering`. Sections with the feature's
  name then count as having the word, the name is highlighted, and the feature gets its note. If
  several features fit, the word stands for each.
- That rule has limits. It doesn't apply to ignored words, to the words of a whole name that was
  typed, or to another form of the word, such as `holidays`. And one match anywhere in the release
  turns it off: 5.0 has "away" in other senses, so there it doesn't stand for Autopilot.
  `away watering` finds that section only as a partial match, by "watering", and gets no note.
- A query names a chapter when its words match the title's one for one, in order, leaving out
  ignored words on both sides. That chapter comes first, with its title highlighted, and lists all
  its sections in the release: those that have every word, and then the rest in reading order, with
  their opening words. They're all full matches, so no spelling is suggested, and other chapters'
  sections need every word, or a feature whose whole name was typed.
- Otherwise, sections with more of the words come first, then those with a feature that you named,
  then those with more words in their headings, and then those with more and rarer matches. Each
  chapter goes where its best result does.
- The brief doesn't define "never changed". Here it means present and identical in all six releases.
  The best result starts open even so.

## How it translates

- Any name that a setting, command, flag or file has had becomes the picked release's, in quotes
  too. Names like Autopilot stay. A line whose first mark is # is left alone, and is never reported.
- A line's **end comment** starts at its first # that follows a space or a tab, outside single or
  double quotes. It's left as typed, and nothing in it holds a line or makes a guard. A "reset" in
  it is flagged, and a final backslash still joins lines. A quote that isn't closed runs to the end
  of its line. A backslash escapes a quote, except within single quotes.
- A name has to be spelled exactly, but any spaces or tabs may part a command's words, and are kept.
  It doesn't count if a letter or digit of any script, _ or - touches it, or a dot joins it to one.
- `sprig reset` means what it did in the "Written for" release. Nothing else depends on that choice.
- Between `pumpMinutes` and its later names, the value is multiplied or divided by 60. The line must
  be just the name, = and up to nine digits, with any spaces or tabs and any comment. A # that
  touches the number starts no end comment, so names after it count. They may name the setting
  again, but `10# was pumpMinutes = 5` gives a second time, in another form.

A line is **held**, by "# " in front and no other change, if it has:

- a feature that the picked release lacks, or `sprig reset` when "Written for" is "Not sure" or 4.0.
- a pump time that needs converting, but has another form or isn't whole minutes.
- `lampHours` going to a later name, or the reverse.
- in 1.0, a bed's heading.
- a setting under a heading that's held, which would otherwise apply to other beds. That's every
  heading in 1.0, and elsewhere one like `[cucumbers]#SMSGatewayURL`. Any line with a setting's
  name counts, and so does any `name = value` with those spaces.

A **heading** is anything but blanks in one pair of square brackets, alone on its line but for a
comment, unless it's a shell's test. It's a test if a space or a tab follows its opening bracket,
and between the brackets it has a $, an =, or a space, a dash and a letter from A to Z in a row, in
either case. So `[ -f sprig.ini ]` and `[ bed 1 -tomatoes ]` are tests, but `[ bed 1 - tomatoes ]`
and `[bed -a]` are headings. So is `[cold-frame #2]`, though an end comment starts inside it.

Lines joined by a backslash, as the very last character, are held together. A comment among them is
still left alone, and joins the next line if it ends in a backslash too.

A held line is a **guard** if it has && or ||, even in quotes, or its first word is if, elif, else,
while, until, for or case. That word ends at a space, a tab, a backslash or one of `;&|()<>`. Every
line below a guard is held too, to the end of the text, and its entry gives the first guard's line
number. Comments are left alone, and so are blank lines, unless a backslash joins one to a held
line.

Any other line is translated as usual, and **flagged** if:

- it sets a setting that another such line sets too, by any of its names, under the same heading or
  none. A line sets one if it starts with the name and =. Headings of the same name are the same.
- it's `name = value`, with those spaces, and no release has the name.
- it has the word "reset" in its end comment or outside a recognized name, in any case. So `--reset`
  and `${1:-reset}` are flagged, but not `preset` or `do_reset`.

The **report** has an entry for each line that was held, and then for each that was changed or
flagged, 100 to a page. An entry links to a feature's section if the picked release has the section,
even where it lacks the feature, as 1.0 does `--dry-run`.

Its **limits**:

- It refuses more than 100,000 characters, counted as Unicode code points, line breaks included.
- It reads lines, and knows neither the shell nor TOML. It misses a name that's put together, as in
  `$SPRIG wipe`, one that's split by quotes or over two lines, and a key such as `start_below` under
  `[watering]`. Of those it flags only a whole "reset" and an unknown `name = value`. It also renames
  a word that only happens to be spelled like a name.
- It converts no value but a pump time, and checks none. It doesn't rename files on your card, or
  rewrite a file's syntax between `sprig.ini` and `sprig.toml`.
- Other checks, such as `set -e` or an `if` in the middle of a line, aren't recognized. If one of
  those is held, or a command that it would have checked, the lines below still run.
- A held line is only commented out, which can leave an `if` above it without its body or its `fi`.
  And translating back doesn't release it. So read the report before you use the text.
- A long translation is only drawn near where you've scrolled to, so take it with Copy. At the
  limit, a key takes about a fifth of a second, and longer if there are tens of thousands of lines.
  Ctrl+Z can then take over a second, and each step that it keeps takes up to 200 KB.

## Accepting the changes

**Accept changes** is beside the report's first line whenever that counts a changed line. It puts
the translated form of each changed line into the box, flagged or not, and alters no other. A held
line stays as you typed it, without the "# ", and stays in the report. If the box would have more
than 100,000 characters, nothing changes, and a message gives the limit.

The box is then translated again, and accepting mustn't change what `sprig reset` is taken for:

- If an accepted line gets that name, and "Written for" would take it for the other command or for
  neither, "Written for" becomes the picked release, and a message says so. Otherwise it's left alone.
- But if a held line has `sprig reset` too, that would change what the held line means. Then
  "Written for" stays, and so do the lines that would get the name, which are still listed as
  changed. The rest are accepted, and a message asks you to mend the held line first.

A "Written for" that the page chose **lasts only until you edit the text,** even if you pick another
release or accept again first. Pasting the same text over it is an edit too. It then becomes "Not
sure", and a message under the box says so until you next choose, pick or accept. A choice of your
own lasts through any edit. Undo gives back a choice as yours or the page's, whichever it was.

**Undo** takes back the latest acceptance, and gives you the text and the "Written for" that you had.
It's offered until you use it, edit the text, pick another release or choose another "Written for".
It outlasts searching, reading, the other tabs and the report's pages, even if Back or a search's
"Look in the 5.0 manual" changes the release. What it keeps is never stored or put in the address.

**Ctrl+Z** and redo work on what you've typed since "Accept changes", "Undo" or "Try an example"
last changed the box, and never reach back past that. Straight after such a press they do nothing,
and Undo is still offered. The page keeps the last 1,000 steps itself, as whole texts, since the
browser's can mix two texts. A run of keys is one step. While the box is shown, these keys are the
box's unless the search field has the focus. Redo is Ctrl+Shift+Z or Ctrl+Y, and isn't in the
browser's menus.

Each button hands the focus to the other, if it changed the box. If there's then nothing to accept,
Undo leaves it on the report's first line. To reach them from the box, press Escape and then Tab.

## The rules, and what's proved

The numbered rules are proved of the answers that the page is given. What it then draws, copies or
puts in the box is only tested. The proofs suppose that memory doesn't run out and, apart from the
search's rule 8, that the code comes to an answer.

### The search

These are proved for any manual, query and release, once the index has been built. Most are claims
on `search`, in site/src/search/search.stet.

1. **The main results contain only sections that exist in the chosen release,** each once, and
   under its own chapter.
2. **A renamed feature is found by any name it has had,** or will have, in any case and with any
   separators. A name needs a letter or a digit.
   - Whatever is typed beside it, every section that has the feature's name in the chosen release is
     listed, and counts as having the name's words, for rule 5. The name has to be set apart, by a
     space or by any mark but a hyphen.
   - A note gives the feature's name in the chosen release, or says that it has none there. Every
     note is right about whether the typed name is an older or a later one, and about when the
     feature arrives, was removed or comes back.
   - A name that two features have had gets a warning. So does any form of a word that only that
     name has, unless it's an ignored word, and each of the features gets its note.
3. **Every excerpt is word for word from the section it points to,** as the chosen release words it.
   - It's one unbroken stretch of one paragraph, bullet or example: all of it, or at least 100
     bytes. It cuts no word in two, and records which ends were cut.
   - Every match in it or in the heading is highlighted, nothing else is, and no letter changes. A
     match is the name of a feature that the query stands for, or a word that one of the other typed
     words stands for.
   - Outside a chapter that the query names, every result has something highlighted, and if the
     body has a match then the excerpt shows one, in full up to 100 bytes.
4. **The count under each release is the number of results that you get when you pick it.** The
   advice when nothing matches names just the releases that have some.
5. **A section with every word is listed as a full match, and one that lacks any never is.** One with
   none of them isn't listed, unless by rule 2, for a name that's all ignored words. This goes by
   the section's text, and not by the index.
   - A section has your word if its text has a form of it, or a longer word that starts with it.
     Longer words don't count for a word that the manual hyphenates, or for a letter after °. A name
     that's typed without spaces goes by rule 2 alone.
   - A section lacks your word if neither its text nor its chapter's title has a form of it or a word
     that starts with it, and it names no feature that the word could stand for. That's one with
     those letters in any of its names, or one that the word gets a warning for, as "reset" does.
6. **You get the closest matches, or else your own wording of them.** The closest matches are the
   sections with the most of your words, in any release.
   - If your release has any of them, you get those.
   - If it has none, but has every one of those sections in some wording, you get the ones that have
     at least one of your words there.
   - Nothing else is listed, apart from rule 2's sections.
   - If you have results and none is among the closest, you're told which releases have those.
7. **The list of other releases has just the sections that another release lists and yours
   doesn't.** Each leads to the nearest release that lists it, or the newer of two. What it says is
   true: when the section arrives, was removed or comes back, or that you do have it, in the same
   words or in others.
8. **A search always ends, and never panics.** Nor does working out the list of other releases, or a
   spelling.
9. **Collapsing loses nothing.** Storing a wording once for several releases gives each its own text
   back, and a section is called "never changed" just when it's the same in all six.

Building the page checks Sprig's manual, and stops if two sections have one id, a feature's history
is out of order, or a stretch of code lies outside its text.

These are only tested:

- Reading the manual's source, that building the index doesn't panic, and that none of Sprig's
  sections or paragraphs is blank, so that no excerpt is.
- The helpers that rules 2, 3, 5 and 6 share with the code: which words are forms of one another,
  which are ignored, which letter follows a °, and where capitals and hyphens divide or join words.
  It's proved that cutting a text into words loses no letter, and joins none across a space.
- That a name is found with a hyphen beside it. A test tries each of Sprig's names with every word of
  the manual that the hyphen could make.
- What rule 5 leaves open: that a hyphenated word finds its sections, when a part of a name stands
  for its feature, and when a query names a chapter. Rules 3, 4, 6 and 7 take the code's answers to
  these as given. They're tried on generated manuals, or against a slow search that has no index.
- That each of Sprig's names does lead somewhere. A test tries every name in every release that has
  the feature, and expects the section that explains it at the top, with the right name highlighted.
- The order of results and of notes, which of a feature's names a note is about, that no note or
  warning is uncalled for, which name a warning gives, the summary's count of full matches, which
  match an excerpt shows, which spelling is offered, and the table of contents.
- Everything that's drawn. Page tests read it back, and use the keys, Back and a phone's screen.

### The translation

These are claims in site/src/translate, proved for any text, features and releases. faithful.stet
says what they mean.

They cover only names that are spelled exactly and stand alone, so not `$SPRIG reset`, or a
`pumpMinutes` straight after `\n`. And they take every such name for Sprig's, even in
`rsync --dry-run`. It isn't proved that a translated script does what it did.

1. **Every name comes out as the picked release's name for that feature,** except in a comment or
   on a held line. `sprig reset` is taken for what it was in the "Written for" release, so that has
   to be right. With "Not sure", its line is held. A name that starts inside another isn't covered,
   but Sprig has none that could.
2. **A time lasts as long as before.** If a name that's followed by = is changed to one with another
   unit, its number is converted exactly, between minutes and seconds.
3. **No line is lost, added or moved.** A comment line comes out as it was, and has no entry. A held
   line only gets "# " in front. In any other, nothing changes but those names and times, and
   nothing at all in its end comment.
4. **Every change is reported.** Just the lines that are held, changed or flagged have entries, and
   a changed line's entry lists each change.
5. **An entry only links to sections that the picked release has.**
6. **Two lines that a backslash joins are both held, or neither is,** unless one is a comment. A
   release without beds holds every heading, and under a held heading, every line that names a
   setting is held.
7. **Below a guard, every line is held, blank or a comment.** Which lines have the form of a check,
   and the line number that an entry gives, are only tested.
8. **A text is refused just when it has more than 100,000 characters.**

That a line's changes are in order, don't overlap and have no line break is checked whenever one is
made.

These are only tested, most of them against a slow translation that shares no code with it:

- The helpers that the claims share with the code: what counts as touching a name, how a command's
  spaces are kept, where an end comment starts, and which lines are comments, headings, continued or
  in the form of a time.
- That no line is held without cause, and none for what its end comment says. That a pump name with
  no time is held, all the flags, and that a changed name makes no new one with its neighbors.
- That Sprig's names have the right units, and that a translation doesn't panic.
- The report's order, counts, reasons and wording, that it has the links that it should, and
  everything that's drawn or copied, apart from the message for a browser that won't copy.
- That the text outlasts a search, and is never in the address or in storage.

### Accepting

These are claims on `accept`, in site/src/translate/acceptance.stet, proved for any translation that
it doesn't refuse.

1. **Accepting alters only changed lines,** each to its translated form. No line is lost, added or
   moved, and the text stays within 100,000 characters.
2. **Every changed line is accepted, and "Written for" stays,** unless a line would get a
   `sprig reset` that "Written for" would misread. Then that line may wait, or "Written for" may
   move, but only to the picked release.
3. **Accepting doesn't turn a restart into an erase.** Straight afterward, each name that was put in
   means the feature that it was put in for, and each name on a line that stayed means what it did.
4. **A "Written for" that accepting moved is marked as the page's choice,** and stays so through
   further acceptances. Nothing else is. Ending it at an edit is only tested.

Rule 3 doesn't cover comments, a flagged "reset", or anything that you type or paste later. A
"Written for" of your own applies to all that you put in the box, so check it for each new script.

These are only tested:

- That a text is refused only when it would be too long.
- Against the slow translation: that a line only waits for a held `sprig reset`, that a name which an
  accepted line already had keeps its meaning, and that the box then has the same translation, with
  the same lines held and flagged.
- By page tests: **that Undo gives back just what you had,** that the box and "Written for" get what
  was accepted, when each button is offered, the messages and the focus.
- By random runs of edits and presses in Chromium: **that after any edit, "Written for" is your own
  choice or "Not sure",** and **that Ctrl+Z and redo only give a text that the box has had.**

To check it all, run `stet prove --thorough` and `stet test --thorough --scripts`.

## The code

| In site/src | What's there |
|-|-|
| manual/ | Releases, sections and features, and the reader of the manual's source |
| search/ | Words, the index, names, ranking and excerpts. letters.stet and matching.stet only define what the claims mean |
| search/proofs/ | Lemmas, kept out of the way of the code |
| translate/ | Finding names in a text, what they mean, held and flagged lines, the report, accepting, and the steps of Ctrl+Z. faithful.stet only defines what the claims mean |
| sprig/ | The manual, in manual.txt, and its features' names. Mentioning a feature in a release that lacks it stops the build |
| app.stet, keys.stet, views/ | The page. Nothing else has vars or views |

The page uses Stet's look, icons, dialog, tabs, toasts, shortcuts, list_keys, data_table and its
pagination, code_view and its field, diff_view and undo. It leaves out these, which might have fit:

- combobox, since its list would cover results that already follow each key.
- tree_view, since the contents are ordinary links, with every chapter in view at once.
- panes, since the drawer for reading works on a phone too.
- tooltips, since nothing here should need a pointer to be read.
- code_view within excerpts and for the translation, since it marks whole lines and they mark words.
- diff_view for the translation, since it shows two texts, and works out for itself what changed.
- a toast for Undo, since the offer has to outlast a search, and belongs beside the report.
- data_table for the report, whose entries are paragraphs in a fixed order.
