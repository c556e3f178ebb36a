// Finds words by walking a dictionary's bytes. Words can be any length, so nothing here recurses.
import ./dictionary { Dictionary }
import ./patterns { Letters }

// An arc that's still to be tried, and how many letters come before it.
data Branch { at: Size, depth: Size }

// Visits every word, in alphabetical order.
pub fn each_word<E>(dictionary: Dictionary, visit: fn([u8]) fails E) {
  var word = List<u8>(), branches = List<Branch>()
  if dictionary.end > 0 { branches.push(Branch { at: 0, depth: 0 }) }
  while branches.pop() is some(branch) {
    step = dictionary.step_at(branch.at)
    word.truncate(branch.depth)
    word.push('a' + step.letter)
    if step.ends_word { visit(word) }
    if not step.is_last { branches.push(Branch { at: step.next, depth: branch.depth }) }
    if step.target < dictionary.end { branches.push(Branch { at: step.target, depth: word.size }) }
  }
}

// Visits the words that fit the pattern, in alphabetical order.
pub inline fn each_match<E>(dictionary: Dictionary, pattern: [Letters], visit: fn([u8]) fails E) {
  require pattern.size > 0

  if dictionary.end == 0 { return }

  var word = List.filled(pattern.size, u8(0))
  var branches = List.filled(pattern.size, Branch { at: 0, depth: 0 }), branch_count = 0
  var at: Size = 0, depth: Size = 0
  loop {
    step = dictionary.step_at(at)

    // A state's arcs are in alphabetical order, so the rest only matter if a later letter fits.
    wanted = pattern[depth] >> step.letter
    has_more = (not step.is_last) & (wanted > 1)
    if wanted & 1 == 1 {
      word[depth] = 'a' + step.letter
      if depth + 1 == pattern.size {
        if step.ends_word { visit(word) }
      } else if step.target < dictionary.end {
        // Whether there's more is hard to predict, so it's added to the count and not branched on.
        branches[branch_count] = Branch { at: step.next, depth }
        branch_count += Int(has_more)
        (at, depth) = (step.target, depth + 1)
        continue
      }
    }

    if has_more {
      at = step.next
    } else if branch_count > 0 {
      branch_count -= 1
      (at, depth) = (branches[branch_count].at, branches[branch_count].depth)
    } else {
      return
    }
  }
}
