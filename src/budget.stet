// Limits the work in one batch of settings. A setting may need one port tuned or all of them, so
// the batch's size doesn't say how long it will take.
pub data Budget { tunings: Int where it >= 0 }

// The batch has to be tried again in smaller parts.
pub data Overspent {}

pub fn Budget.spend(edit self, tunings: Size) { @tunings = max(@tunings - tunings, 0) }

// Asks to go on after `done` settings. The first is always allowed, so a batch of one never fails.
pub fn Budget.check(self, done: Size) {
  if done > 0 and @tunings == 0 { fail Overspent {} }
}
