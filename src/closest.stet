// Chooses the comment to show below the one that's being written.
import ./overlaps { Overlap }

// Returns the earlier comment that shares the most words with this entry's, and the nearest of them
// in a tie. If no earlier one shares any, it chooses among the later ones in the same way. Kept
// runs play no part.
pub fn closest(overlaps: [Overlap], entry: Size) -> read Overlap? {
  claim (result is none) == overlaps.all(overlap => overlap.is_all_kept)
  claim if result is some(chosen) { overlaps.has(chosen) and not chosen.is_all_kept }
  claim if result is some(chosen) {
    every other in overlaps {
      if not other.is_all_kept and other.entry < entry {
        chosen.entry < entry and chosen.word_count >= other.word_count
      }
    }
  }

  // On its side of this entry, no other shares more words, or is nearer and shares as many.
  claim if result is some(chosen) {
    every other in overlaps {
      if not other.is_all_kept and (other.entry < entry) == (chosen.entry < entry) {
        other.word_count < chosen.word_count
          or (other.word_count == chosen.word_count
            and (other.entry - entry).abs() >= (chosen.entry - entry).abs())
      }
    }
  }

  best = try overlaps.min_by(overlap => {
    (
      overlap.is_all_kept,
      overlap.entry >= entry,
      -overlap.word_count,
      (overlap.entry - entry).abs(),
    )
  })

  if best.is_all_kept { none } else { best }
}
