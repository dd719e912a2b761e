# Search the Right Manual

A documentation search that answers for the release you use. It covers six releases of the manual
for Sprig, a made-up greenhouse controller, and runs in the browser with no server. It's written in
Stet, whose pages are experimental. It has only been tried in Chromium.

    stet run --watch    # serves the page, and prints its address
    stet release        # writes the site to site/dist, to be served at the top of a site

## Using it

Pick your release and type. You get highlighted excerpts, grouped by chapter.

- **Names.** Try `cooling_setpoint` in 2.0. A note gives the name in your release, and every other
  that it has had. `sprig reset` has been the name of two commands, so it gets a warning and two notes.
- **Other releases.** The picker counts each release's results. Sections that match only in others
  are listed to the side, and never among your results.
- **Sections that never changed** are collapsed to their headings, in the results and the contents.
- **Reading.** A result opens its whole section, with a tab for each wording that it has had and the
  changes from the one before.
- **Keys.** `/` or Ctrl+K goes to the field. Enter goes to the best result, and the arrows to the rest.

The address holds the query, the release and the open section. The release that you pick is
remembered, and a link to another doesn't replace it. A first visit starts at 3.0.

## How it searches

- Identifiers are split into words, so `temp` finds `ventOpenTemp`. A word also matches its other
  forms, and the words that it begins. Words such as "how" and "the" are ignored unless that's all
  there is. Only A to Z and digits make words.
- A word that any release writes with hyphens between letters also counts as one word. Typed without
  spaces, as `Wi-Fi`, `WiFi` or `wifi`, it means only that word and its forms. Each part still finds
  it, and so does its beginning, such as `wif`. A name such as `--dry-run` still means its feature.
- A section needs every word. If none in any release has them all, those with the most are shown,
  and the page says so. A word that's one slip from a known one gets a "Did you mean".
- If that leaves your release with no results, though it has every section that the others find,
  you get those of them that have at least one of the words in your release's wording. So in 3.0,
  `frost protection` finds "Cold snap protection". They're partial matches, and a line names the
  releases where more of the words match. The picker's counts, the list of other releases and the
  advice when nothing matches all follow these results.
- That doesn't apply if your release lacks even one of those sections, so in 3.0 `phone app` finds
  nothing. Nor does a section qualify with none of the words, as for `forecast` in 5.0, or with only
  a part of a name that was typed without spaces, as for `--dry-run` in 1.0.
- A whole name is recognized in any case, with any separators, and among other words. Typed without
  spaces, it means only that feature.
- What a part of a name means is a guess. A query that's altogether a part of one, such as `holi`,
  means that feature in releases where no section has all its words. In any other query, a word
  stands for a feature if it matches no section of the chosen release, and is a whole word of a name
  that the feature has in any release, as in `holiday watering`. Sections with the feature's name
  then count as having the word, the name is highlighted, and the feature gets its note. If several
  features fit, the word stands for each.
- That rule has limits. It doesn't apply to ignored words, to the words of a whole name that was
  typed, or to another form of the word, such as `holidays`. And one match anywhere in the release
  turns it off: 5.0 has "away" in other senses, so there it doesn't stand for Autopilot.
  `away watering` finds that section only as a partial match, by "watering", and gets no note.
- A query names a chapter when its words match the title's one for one, in order, leaving out
  ignored words on both sides. That chapter comes first, with its title highlighted, and lists all
  its sections in the release: those that have every word, and then the rest in reading order, with
  their opening words. They're all full matches, so no spelling is suggested, and other chapters'
  sections need every word.
- Otherwise, sections with a feature that you named come first, then those with more words in their
  headings, and then those with more and rarer matches. Each chapter goes where its best result
  does.
- The brief doesn't define "never changed". Here it means present and identical in all six releases.
  The best result starts open even so.

## The rules, and what's proved

The first five are claims on `search`, in site/src/search/search.stet. They're proved for any
manual, query and release, provided that the search ends without a panic, which is only tested.

1. **The main results contain only sections that exist in the chosen release,** each once, and
   under its own chapter. None is also in the list of other releases. That the manual itself repeats
   no section is checked as it's read.
2. **A renamed feature is found by any name it has had,** or will have. If the query is exactly one
   of its names, every section that has its name in the chosen release is listed, and there's a note
   with that name, or that says it has none there. A name needs a letter or a digit.
3. **Every excerpt is word for word from the section it points to,** as the chosen release words it.
   It's one unbroken stretch of one paragraph, bullet or example, cuts no word in two, and records
   which ends were cut. Highlighting changes no letter of it, or of the heading.
4. **The count under each release is the number of results that you get when you pick it.**
5. **Better matches in other releases don't empty your results, if you have every section found
   elsewhere** and one of them has some of your words. You then get just those that do. A release that
   has any of the closest matches itself lists just those, and in every other case nothing is listed.
   Counting the words that a section has, and so choosing the closest matches, is only tested.
6. **Collapsing loses nothing.** Storing a wording once for several releases gives each its own text
   back, and a section that's called "never changed" is the same in all six.

These are only tested:

- Reading the manual's source, and the helpers that rule 2 shares with the code: splitting words,
  finding a feature's name in a release, and telling a name from a part of a longer one.
- That each of Sprig's names does lead somewhere. A test tries every name in every release that has
  the feature, and expects the section that explains it at the top, with the right name highlighted.
- Names in another case, partly typed or among other words, and whether a note says older or later.
- Matching ordinary words, and each word of each name beside another word. These are compared with a
  slow search that has no index.
- Hyphenated words, chapters' titles, when results are called partial, and which releases are said to
  match more of the words. These are tried on generated manuals.
- The order, the choice of excerpt, what's highlighted, spelling, and the rest of what's said about
  other releases.
- Everything that's drawn. Page tests read it back, and use the keys, Back and a phone's screen.

To check it all, run `stet prove --thorough` and `stet test --thorough --scripts`.

## The code

| In site/src | What's there |
|-|-|
| manual/ | Releases, sections and features, and the reader of the manual's source |
| search/ | Words, the index, names, ranking and excerpts |
| sprig/ | The manual, in manual.txt, and its features' names. Mentioning a feature in a release that lacks it stops the build |
| app.stet, keys.stet, views/ | The page. Nothing else has vars or views |

The page uses Stet's look, icons, dialog, tabs, shortcuts, list_keys, data_table, code_view and
diff_view. It leaves out these, which might have fit:

- combobox, since its list would cover results that already follow each key.
- tree_view, since the contents are ordinary links, with every chapter in view at once.
- panes, since the drawer for reading works on a phone too.
- tooltips, since nothing here should need a pointer to be read.
- code_view within excerpts, since it marks whole lines and an excerpt marks words.
