// How far the caller trusts each range.

must not panic

import json { Json }
import ../clues { Range }
import ../magnitudes { priceless }

// A level is what it costs to set the range aside, from 1 up. A certain range is never set aside.
pub type Trust = level(Int) | certain

// Trusts that make no sense. Items are counted from 0.
pub type BadTrust = wrong_trust_count | below_one(Size)

pub BadTrust is Json

pub BadTrust is Shown {
  fn text(self) -> Text {
    match self {
      :wrong_trust_count => "there has to be one trust for each item"
      :below_one(item) => "item {item}'s trust is less than 1"
    }
  }
}

pub fn trusts_or_default(items: [Range], trusts: [Trust]?) -> List<Trust> {
  claim if trusts is some(given) {
    result == given
  } else {
    result.size == items.size and every trust in result { trust is :level(1) }
  }

  if trusts is some(given) { copy given } else { List.filled(items.size, Trust.level(1)) }
}

// Trust in an unknown range means nothing, so it can't be wrong.
pub fn validate_trusts(items: [Range], trusts: [Trust]) fails BadTrust {
  claim succeeds == are_sensible(items, trusts)
  claim if fails problem { problem.is_first_in(items, trusts) }

  if trusts.size != items.size { fail :wrong_trust_count }
  for at, trust in trusts {
    if items[at].is_known() and trust is :level(level) and level < 1 { fail :below_one(at) }
  }
}

pub fn Trust.price(self) -> i128 {
  match self {
    :level(level) => level
    :certain => priceless
  }
}

// There's a trust for each item, and none in a known range is below 1.
pub spec fn are_sensible(items: [Range], trusts: [Trust]) -> Bool {
  trusts.size == items.size and every i, trust in trusts { trust.suits(items[i]) }
}

spec fn Trust.suits(self, item: Range) -> Bool {
  if item.is_known() and self is :level(level) { level >= 1 }
}

pub spec fn BadTrust.is_first_in(self, items: [Range], trusts: [Trust]) -> Bool {
  :below_one(at) = self else return trusts.size != items.size
  at < items.size == trusts.size
    and not trusts[at].suits(items[at])
    and every i in 0..at { trusts[i].suits(items[i]) }
}
