// What a steward's mark on a column means for a slice.
import ./value { Kind }

pub type Mark = unclassified | keep | replace | shift | drop

// How a column that is released is shown. A column that is withheld has none.
pub type Treatment = kept | replaced | shifted

// A date can't be kept: beside shifted dates it would change the days between them, and could give
// the shift away.
pub table suits(mark: Mark, kind: Kind) -> Bool {
  :unclassified or :drop | _                 => true
  :shift or :replace     | :date             => true
  _                      | :date             => false
  :keep                  | _                 => true
  :replace               | :text or :integer => true
  _                      | _                 => false
}

claim every mark: Mark {
  if suits(mark, :date) { own_treatment(mark) is none | some(:shifted | :replaced) }
}

pub table own_treatment(mark: Mark) -> Treatment? {
  :keep                  => :kept
  :replace               => :replaced
  :shift                 => :shifted
  :unclassified or :drop => none
}

// A reference has to be shown just as the key that it points to is, or it would point nowhere. If
// that would show more than its own mark allows, it's withheld.
pub fn reference_treatment(mark: Mark, key: Treatment?) -> Treatment? {
  claim result is none or result == key
  claim if result is some(treatment) { allows(mark, treatment) }
  claim if own_treatment(mark) == key and key is not some(:shifted) { result == key }

  match (mark, key) {
    (:keep, some(:kept)) => :kept
    (:keep | :replace, some(:replaced)) => :replaced
    else => none
  }
}

// Whether a column with this mark may be shown in this way.
pub spec fn allows(mark: Mark, treatment: Treatment) -> Bool {
  match treatment {
    :kept => mark is :keep
    :replaced => mark is :keep | :replace
    :shifted => mark is :shift
  }
}

// Whether showing a column as `shown` gives away something that `permitted` would hide.
pub table shows_more(shown: Treatment, permitted: Treatment?) -> Bool {
  _        | none            => true
  _        | some(:kept)     => false
  :kept    | _               => true
  :shifted | some(:replaced) => true
  _        | _               => false
}

// A real value is recalled unless it may still be kept, and anything is once it's withheld.
claim every permitted: Treatment? { shows_more(:kept, permitted) == (permitted != :kept) }
claim every shown: Treatment { shows_more(shown, none) and not shows_more(shown, shown) }

// Whoever works out the shift has every shifted date, but no replaced one.
claim shows_more(:shifted, :replaced) and not shows_more(:replaced, :shifted)

// Nothing is recalled from a column that's kept.
claim every shown: Treatment { not shows_more(shown, :kept) }
