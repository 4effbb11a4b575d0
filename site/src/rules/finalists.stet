// Which of the shortlisted policies she compares line by line.
import json { Json }
import ./comparison { Quote }
import ./money { Amount }

// Her picks are policies' names, and may include some that the filter is hiding.
pub data Choices { bearable: Amount = 2500, picks: List<Text>? = none }
pub Choices is Json

// The shortlisted policies that she has picked. The first three stand in until she picks, and
// whenever all of her picks have fallen off the list.
pub fn Choices.finalists(self, shortlisted: [Quote]) -> List<Quote> {
  spec names_picked = @picks else []
  spec is_by_default = @picks is none
    or (not names_picked.is_empty()
      and every quoted in shortlisted { not names_picked.has(quoted.policy.name) })
  claim every quoted in result { shortlisted.has(quoted) }
  claim if is_by_default {
    result == shortlisted[..min(shortlisted.size, 3)]
  } else {
    every quoted in shortlisted { result.has(quoted) == names_picked.has(quoted.policy.name) }
  }

  if @picks is some(names) {
    picked = shortlisted.filter(quoted => names.has(quoted.policy.name))
    if names.is_empty() or not picked.is_empty() { return picked }
  }

  shortlisted[..min(shortlisted.size, 3)]
}

pub fn Choices.pick(edit self, shortlisted: [Quote], name: Str, is_finalist: Bool) {
  // Ticking one policy never costs her another that she picked, even one that's hidden.
  claim every other in old @picks else [] { other == name or (@picks else []).has(other) }
  claim @bearable == old @bearable

  var names = @finalists(shortlisted).map(quoted => quoted.policy.name).filter(it => it != name)
  if is_finalist { names.push(name) }
  @picks = names
}
