// The warning for a name that two features have had, as `sprig reset` has, whether it's typed whole
// or is given away by one word. Each test draws features, and works out the answer by hand.
import ../manual/feature { Feature, named }
import ../manual/manual { Manual }
import ../manual/release { Release }
import ./helpers { ids_of, index_of }
import ./index { Index }
import ./search { search }

// A reader can't tell a name's two spellings apart by searching for them.
table WholeName | camel: Str  | snake: Str {
  oak           | "Oak"       | "oak"
  elm           | "redElm"    | "red_elm"
  fir           | "bigOldFir" | "big_old_fir"
}

data Spelling { name: WholeName, is_camel: Bool }
type SpellingHistory = List<Spelling> where 1 <= it.size <= 3
type SpellingHistories = List<SpellingHistory> where it.size <= 3
type Typed = List<WholeName> where 1 <= it.size <= 3

fn manual_of_whole_names(histories: [SpellingHistory]) -> Index {
  features = List.filled_by(histories.size, id => {
    history = List.filled_by(histories[id].size, at => {
      step = histories[id][at]
      named(Release.all[at], if step.is_camel { step.name.camel } else { step.name.snake })
    })

    Feature { id: "{id}", kind: :setting, history }
  })

  Index(Manual { sections: [], features })
}

test "a query gets a warning just when it has a name that two features have had" (
  histories: SpellingHistories,
  typed: Typed,
  release: Release,
) {
  shared =
    typed.filter(name => histories.count(history => history.any(step => step.name == name)) > 1)
  text = typed.map(name => name.camel).join(" or ")
  match search(manual_of_whole_names(histories), text, release).shared_name {
    some(warned) => expect shared.any(name => warned == name.camel or warned == name.snake)
    none => expect shared == []
  }
}

// The rest draws names that have words in common, and types just one word.

// "log" only begins "logic", and "the" is an ignored word.
table Word | other_form: Str {
  log      | "logging"
  logic    | "logics"
  fell     | "felled"
  stump    | "stumps"
  the      | "the"
}

// No word that's typed here is a whole name, since each name ends with a number.
data Name { first: Word, second: Word? }
data Step { name: Name, separator: Bool }
type History = List<Step> where 1 <= it.size <= 2
type Histories = List<History> where it.size <= 3

fn Name.words(self) -> List<Word> {
  if @second is some(second) { [@first, second] } else { [@first] }
}

fn Step.text(self) -> Text {
  (@name.words().map(word => word.name) + ["7"]).join(if @separator { "." } else { "_" })
}

// Each feature has a section of its own. In "plain", every word matches by itself.
fn manual_of(histories: [History]) -> Index {
  var lines: List<Text> = ["## plain: {Word.all.map(word => word.name).join(" ")} zinc"]
  var features = List<Feature>()
  for id, steps in histories {
    history = List.filled_by(steps.size, at => named(Release.all[3 * at], steps[at].text()))
    features.push(Feature { id: "{id}", kind: :setting, history })
    lines.extend(["## {id}: Zinc", "Set \{{id}}."])
  }

  index_of(lines, features)
}

// The features that have had the only name with this word, if there are several of them.
fn meanings_of(word: Word, histories: [History]) -> List<Text> {
  names = histories.flatten().map(step => step.name).filter(name => name.words().has(word))
  if word == :the or names.any(name => name != names[0]) { return [] }

  var ids = List<Text>()
  for id, steps in histories {
    if steps.any(step => names.has(step.name)) { ids.push("{id}") }
  }

  if ids.size > 1 { ids } else { [] }
}

test "a word stands for several features, with a warning, just when only their shared name has it" (
  drawn: Histories,
  passed_on: Name,
  release: Release,
) {
  // Few features would share a name by chance.
  sharing: List<History> = [
    [Step { name: passed_on, separator: true }],
    [Step { name: passed_on, separator: false }],
  ]
  for histories in [drawn, drawn + sharing] {
    index = manual_of(histories)
    for word in Word.all {
      meant = meanings_of(word, histories)
      for text in [word.name, word.other_form, "zinc {word.other_form.upper_ascii()}"] {
        results = search(index, text, release)
        expect (text, results.shared_name is not none) == (text, not meant.is_empty())
        expect results.notes.map(note => note.feature.id).sorted() == meant
        expect (meant + ["plain"]).all(id => ids_of(results).has(id))
      }
    }
  }
}
