// For the tests that change owners directly.

import ./holding { Steps }

// An update's step, when the shared peak and the group's were both at `peak`.
pub fn steps(now: Int, peak: Int) -> Steps { Steps { now, shared_peak: peak, group_peak: peak } }
