// The question of which courtyard to keep, when following another tab would lose cases that this
// one failed to save. Until the keeper answers, this tab changes nothing and saves nothing.
import ./clock
import ./other_tabs
import ./saving
import ./snapshot { Snapshot }

// The other tab's latest save, for as long as there's a dispute.
pub var rival: Snapshot? = none

// `had_no_room` is open too, after "Keep this one" has failed.
pub type Question = closed | open | had_no_room
pub var question = Question.closed

tested claim if @rival is none {
  @question == :closed
} else {
  clock.is_paused and saving.unsaved == :cases
}

// A later save takes the rival's place, and doesn't bring back a question that was put off.
pub fn raise(take theirs: Snapshot) {
  if @rival is none { @question = :open }
  @rival = theirs
}

pub fn end() {
  @rival = none
  @question = :closed
}

// If the keeper has yet to choose between two courtyards, this asks again.
pub fn may_change() -> Bool {
  if @rival is none { return true }
  other_tabs.look()
  @question = :open
  false
}

pub fn close_question() { @question = :closed }

pub fn take_the_other() {
  other_tabs.look()
  if @rival.take() is some(theirs) { other_tabs.follow(theirs) }
}

pub fn keep_this_one() {
  other_tabs.look()

  // Otherwise the other tab could take this for a save that was made by just running.
  other_tabs.record_change()
  saving.write()
  if saving.has_failed { @question = :had_no_room }
}
