// Lists the words by walking a dictionary's bytes. Words can be any length, so nothing here
// recurses.
import ./dictionary { Dictionary }
import ./scores { Score }

// An arc that's still to be tried, and how many letters come before it.
data Branch { at: Size, depth: Size }

// Visits every word and its score, in alphabetical order.
pub fn each_word<E>(dictionary: Dictionary, visit: fn([u8], Score) fails E) {
  var word = List<u8>(), branches = List<Branch>(), number: Size = 0
  if dictionary.end > 0 { branches.push(Branch { at: 0, depth: 0 }) }
  while branches.pop() is some(branch) {
    step = dictionary.step_at(branch.at)
    word.truncate(branch.depth)
    word.push('a' + step.letter)
    if step.ends_word {
      visit(word, dictionary.score_at(number))
      number += 1
    }

    if not step.is_last { branches.push(Branch { at: step.next, depth: branch.depth }) }
    if step.target < dictionary.end { branches.push(Branch { at: step.target, depth: word.size }) }
  }
}
