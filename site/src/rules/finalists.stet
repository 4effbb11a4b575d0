// Which of the shortlisted policies she compares line by line.
import json { Json }
import ./comparison { Quote }
import ./money { Amount }

pub data Choices {
  bearable: Amount = 2500,
  // These are policies' names, and may include some that the filter is hiding.
  picks: List<Text>? = none,
  // She has unticked the last finalist in view, so none should stand in for those that are hidden.
  has_unticked_all: Bool = false,
}

pub Choices is Json

// The shortlisted policies that she has picked. The first three stand in until she picks, and
// whenever all of her picks have fallen off the list.
pub fn Choices.finalists(self, shortlisted: [Quote]) -> List<Quote> {
  spec names_picked = @picks else []
  spec is_by_default = @picks is none
    or (not names_picked.is_empty()
      and not @has_unticked_all
      and every quoted in shortlisted { not names_picked.has(quoted.policy.name) })
  claim every quoted in result { shortlisted.has(quoted) }
  claim if is_by_default {
    result == shortlisted[..min(shortlisted.size, 3)]
  } else {
    every quoted in shortlisted { result.has(quoted) == names_picked.has(quoted.policy.name) }
  }

  if @picks is some(names) {
    picked = shortlisted.filter(quoted => names.has(quoted.policy.name))
    if names.is_empty() or @has_unticked_all or not picked.is_empty() { return picked }
  }

  shortlisted[..min(shortlisted.size, 3)]
}

// Any that were standing in become her own picks.
pub fn Choices.pick(edit self, shortlisted: [Quote], name: Str, is_finalist: Bool) {
  // Ticking one policy never costs her another that she picked, even one that's hidden.
  claim every other in old @picks else [] { other == name or (@picks else []).has(other) }
  claim @bearable == old @bearable

  // The box that she pressed does as she asked, and no other box changes.
  claim every quoted in shortlisted {
    is_ticked(self, shortlisted, quoted.policy.name)
      == if quoted.policy.name == name {
        is_finalist
      } else {
        is_ticked(old self, shortlisted, quoted.policy.name)
      }
  }

  var names: List<Text> = @picks else []
  names += @finalists(shortlisted).map(quoted => quoted.policy.name).filter(it => not names.has(it))
  names.retain(it => it != name)
  if is_finalist { names.push(name) }
  @has_unticked_all = not shortlisted.any(quoted => names.has(quoted.policy.name))
  @picks = names
}

spec fn is_ticked(choices: Choices, shortlisted: [Quote], name: Str) -> Bool {
  choices.finalists(shortlisted).any(quoted => quoted.policy.name == name)
}
