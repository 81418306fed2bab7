// What's known about a deal at one time: its stage, its amount and its closing date.
import json { Json }
import sql { Row }
import time { Date }

pub type Money = Decimal(2)
pub type Total = Money where it >= 0

// At this size, the total of nine million deals still fits in a Money.
pub type Amount = Money where 0 <= it <= 10_000_000_000

// The database has no year 0.
pub type Day = Date where it.year >= 1, "must be in the year 1 or later"

pub table Stage | is_open: Bool {
  prospecting   | true
  qualified     | true
  proposal      | true
  negotiation   | true
  won           | false
  lost          | false
}

pub Stage is Json
pub Stage is Row

pub const open_stages: List<Stage> = Stage.all.filter(stage => stage.is_open)

// `close_on` is the day that a deal is expected to close, or for a won deal, the day that it did.
pub data Terms { stage: Stage, amount: Amount, close_on: Date }
pub Terms is Json
pub Terms is Row

// A field that's none stays as it is.
pub data Update { stage: Stage?, amount: Amount?, close_on: Date? }

// An update that took a deal into or out of `won`. Being entered as won isn't one.
pub data WinFlip is Row { day: Date, close_on_before: Date }

pub fn Terms.is_win_flipped_by(self, update: Update) -> Bool {
  update.stage is some(stage) and (stage is :won) != (@stage is :won)
}

// A deal that's won closes that day, unless the update says when. Otherwise the sale would count
// toward the quarter that it had been expected in, and not the one that it was made in. But a
// second flip in one day takes back the first, so it puts back the date that the deal had.
pub fn Terms.updated(self, update: Update, day: Date, last_flip: WinFlip?) -> Terms {
  // What's sent is taken, and what isn't is left alone, so that it can't undo someone's change.
  claim result.stage == (update.stage else @stage)
  claim result.amount == (update.amount else @amount)
  claim if update.close_on is some(sent) {
    result.close_on == sent
  } else if (result.stage == :won) == (@stage == :won) {
    result.close_on == @close_on
  } else if last_flip is some(flip) and flip.day == day {
    result.close_on == flip.close_on_before
  } else {
    result.close_on == if result.stage == :won { day } else { @close_on }
  }

  stage = update.stage else @stage
  close_on = update.close_on
    else if not @is_win_flipped_by(update) {
      @close_on
    } else if last_flip is some(flip) and flip.day == day {
      flip.close_on_before
    } else if stage is :won {
      day
    } else {
      @close_on
    }

  Terms { stage, amount: update.amount else @amount, close_on }
}

// Marking a deal with the wrong stage does no harm, if it's put back the same day.
pub proof fn a_slip_can_be_undone(terms: Terms, last_flip: WinFlip?, slip: Stage, day: Date) {
  spec slipped = terms.updated(Update { stage: slip, amount: none, close_on: none }, day, last_flip)
  spec has_flipped = (slip == :won) != (terms.stage == :won)
  spec flip = if has_flipped {
    some(WinFlip { day, close_on_before: terms.close_on })
  } else {
    last_flip
  }

  spec undo = Update { stage: terms.stage, amount: none, close_on: none }
  claim slipped.updated(undo, day, flip) == terms
}
