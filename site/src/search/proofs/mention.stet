part of mention

pub proof fn spelling_is_warranted(place: Place, typed: [Word], features: [Feature]) {
  require spells(typed.map(word => word.text), place.words, place.name)
  claim place.is_warranted(typed, features)

  letters.beginnings_are_parts(
    typed.map(word => word.text)[place.words.start..place.words.end],
    place.name,
  )
}
