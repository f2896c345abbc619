// What the tests of several modules share.
import ./letters { spell }
import ./words { WordList }

// Returns the words of this length that the text lists.
pub fn listed(text: Str, length: Size) -> List<Text> {
  WordList.parse(text).shelf(length).words.map(word => spell(word))
}
