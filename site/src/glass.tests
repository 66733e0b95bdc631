fn glass_of(poured: [Flavor]) -> Glass {
  Glass.from_word(poured.map(flavor => Mark.syllable(flavor)))
}

test "the word is in the order of pouring, whatever the order of the layers" {
  glass = glass_of([:julep, :hazelnut, :apricot])
  expect glass.layers == [:hazelnut, :julep, :apricot]
  expect spell(glass.word) == "Jibhumaloo"
}

test "a sixth measure settles, and pushes the top one over the rim" {
  var glass = glass_of([:julep, :julep, :julep, :julep, :ginger])
  expect glass.pour(:hazelnut) == :ginger
  expect glass.layers == [:hazelnut, :julep, :julep, :julep, :julep]
  expect glass.pour(:ice) == :ice
}

test "a return leaves three measures alone, and sloshes out any more" {
  var glass = glass_of([:hazelnut, :damson, :julep])
  expect not glass.is_too_full() and glass.ride_back().is_empty()

  _ = glass.pour(:ginger)
  expect glass.is_too_full()
  _ = glass.pour(:strawberry)
  expect glass.ride_back() == [:julep, :ginger]
  expect glass.layers == [:hazelnut, :damson, :strawberry]
  expect spell(glass.word) == "Humdeejib-glosip" and glass.word.last() == :hyphen
}

test "returns leave no hyphen in an empty glass, and never two in a row" {
  word: List<Mark> = [:hyphen, :syllable(:ice), :hyphen, :hyphen, :syllable(:damson)]
  expect spell(Glass.from_word(word).word) == "Friz-dee"
  expect spell([]) == ""
}

test "however a glass was filled, its name doesn't end in a hyphen" (marks: List<Mark>) {
  expect not spell(Glass.from_word(marks).word).ends_with("-")
}

// The menu compares words by their marks, so different syllables mustn't look the same in print.
test "each syllable begins with its key's letter, and so no two begin alike" {
  for flavor in Flavor.all {
    expect flavor.syllable.starts_with(flavor.letter.lower_ascii())
    expect not flavor.syllable.has('-')
  }

  expect spell(Flavor.all.map(flavor => Mark.syllable(flavor))) == "Aloosipdeefrizglohumjib"
}

test "a name is cut between syllables, and only if it has more characters than there's room for" {
  word: List<Mark> = [:syllable(:ice), :hyphen, :syllable(:damson), :syllable(:apricot), :hyphen]
  expect start_that_fits(word, 12) == word
  expect [11, 8, 7, 3].map(room => spell(start_that_fits(word, room)))
    == ["Friz-dee", "Friz-dee", "Friz", ""]
}
