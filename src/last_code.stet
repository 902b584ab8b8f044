// What every encoder carries from one block to the next.

must only panic explicitly

import ./block { Plan, Source }
import ./lookup { Entry }
import ./presets { Prepared }

// The code that the last block was written in, which the next one may reuse.
pub type LastCode = fresh(List<Entry>) | preset(Frozen<Prepared>)

// A stream starts with a code that has no words, so its first block can't reuse that.
pub inline fn LastCode.empty() -> LastCode { :fresh([]) }

pub inline fn LastCode.entries(self) -> [Entry] {
  match self {
    :fresh(entries) => entries
    :preset(taken) => taken.preset.entries
  }
}

// The code of a block that comes next, with this plan and this source.
pub inline fn LastCode.next_entries(self, plan: Plan, source: Source) -> [Entry] {
  match source {
    :previous => @entries()
    :preset(taken) => taken.preset.entries
    :fresh => plan.entries
  }
}

// The same, if that code is a preset.
pub inline fn LastCode.next_preset(self, source: Source) -> read Frozen<Prepared>? {
  match source {
    :previous => if self is :preset(taken) { taken } else { none }
    :preset(taken) => taken
    :fresh => none
  }
}

// Becomes the code of a block that has been written. It takes the plan so as not to copy a code.
pub inline fn LastCode.move_past(edit self, take plan: Plan, source: Source) {
  match source {
    :previous => {}
    :preset(taken) => self = :preset(taken)
    :fresh => self = :fresh(plan.into_entries())
  }
}
