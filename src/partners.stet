// Counts each comment's partners, which are the others with which it shares a run that isn't kept.
import ./runs { MinWords, Passage, shares_unkept }

// Compares each pair of comments once.
pub fn count_partners(passages: [Frozen<Passage>], min_words: MinWords) -> List<Int> {
  claim are_partner_counts(result, passages, min_words)

  var counts = List<Int>()
  for later, passage in passages {
    var count = 0
    spec before = counts
    for earlier in 0..later {
      // The pairs with this comment that have been compared are counted on both sides.
      invariant count == count_sharing(passages[..earlier], passage.value, min_words)
      invariant counts.size == later and every at in 0..later {
        counts[at]
          == before[at]
            + Int(at < earlier and shares_unkept(passages[at].value, passage.value, min_words))
      }

      if passage.shares_unkept_with(passages[earlier].value, min_words) {
        counts[earlier] += 1
        count += 1
      }
    }

    counts.push(count)
  }

  counts
}

// Changes the counts to what they'll be once `passage` has replaced this entry's.
pub fn recount(
  edit counts: List<Int>,
  passages: [Frozen<Passage>],
  entry: Size,
  passage: Frozen<Passage>,
  min_words: MinWords,
) {
  require entry < passages.size
  proved require are_partner_counts(counts, passages, min_words)

  claim are_partner_counts(counts, passages.with_item_at(entry, passage), min_words)

  var count = 0
  for other, theirs in passages {
    // Each entry so far has traded its tie to the old comment for its tie to the new one.
    invariant count
      == count_sharing(passages[..other], passage.value, min_words)
        - Int(entry < other and shares_unkept(passage.value, passages[entry].value, min_words))
    invariant counts.size == passages.size and every at in 0..passages.size {
      counts[at]
        == (old counts)[at]
          + if at < other and at != entry {
            Int(shares_unkept(passages[at].value, passage.value, min_words))
              - Int(shares_unkept(passages[at].value, passages[entry].value, min_words))
          } else {
            0
          }
    }

    if other == entry { continue }
    if passages[entry].shares_unkept_with(theirs.value, min_words) { counts[other] -= 1 }
    if passage.shares_unkept_with(theirs.value, min_words) {
      counts[other] += 1
      count += 1
    }
  }

  counts[entry] = count
}

// These are two different entries, and their comments share a run that isn't kept.
pub spec fn are_partners(
  passages: [Frozen<Passage>],
  entry: Int,
  other: Int,
  min_words: Int,
) -> Bool {
  0 <= entry < passages.size
    and 0 <= other < passages.size
    and entry != other
    and shares_unkept(passages[entry].value, passages[other].value, min_words)
}

pub spec fn has_partner(passages: [Frozen<Passage>], entry: Int, min_words: Int) -> Bool {
  any other in 0..passages.size { are_partners(passages, entry, other, min_words) }
}

pub spec fn are_partner_counts(counts: [Int], passages: [Frozen<Passage>], min_words: Int) -> Bool {
  counts.size == passages.size and every entry in 0..passages.size {
    counts[entry] == partner_count(passages, entry, min_words)
  }
}

// A comment isn't its own partner.
spec fn partner_count(passages: [Frozen<Passage>], entry: Int, min_words: Int) -> Int {
  own = passages.get(entry) else return 0
  count_sharing(passages, own.value, min_words)
    - Int(shares_unkept(own.value, own.value, min_words))
}

spec fn count_sharing(passages: [Frozen<Passage>], own: Passage, min_words: Int) -> Int {
  passages.count(passage => shares_unkept(own, passage.value, min_words))
}
