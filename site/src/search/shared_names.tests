// Draws features that pass names around, and works out by hand which queries need a warning.
import ../manual/feature { Feature, named }
import ../manual/manual { Manual }
import ../manual/release { Release }
import ./index { Index }
import ./search { search }

// A reader can't tell a name's two spellings apart by searching for them.
table Name | camel: Str  | snake: Str {
  oak      | "Oak"       | "oak"
  elm      | "redElm"    | "red_elm"
  fir      | "bigOldFir" | "big_old_fir"
}

data Step { name: Name, is_camel: Bool }
type History = List<Step> where 1 <= it.size <= 3
type Histories = List<History> where it.size <= 3
type Typed = List<Name> where 1 <= it.size <= 3

fn manual_of(histories: [History]) -> Index {
  features = List.filled_by(histories.size, id => {
    history = List.filled_by(histories[id].size, at => {
      step = histories[id][at]
      named(Release.all[at], if step.is_camel { step.name.camel } else { step.name.snake })
    })

    Feature { id: "{id}", kind: :setting, history }
  })

  Index(Manual { sections: [], features })
}

test "a query gets a warning just when it has a name that two features have had" (
  histories: Histories,
  typed: Typed,
  release: Release,
) {
  shared =
    typed.filter(name => histories.count(history => history.any(step => step.name == name)) > 1)
  text = typed.map(name => name.camel).join(" or ")
  match search(manual_of(histories), text, release).shared_name {
    some(warned) => expect shared.any(name => warned == name.camel or warned == name.snake)
    none => expect shared == []
  }
}
