// Limits on work, which let two ways of doing one job take turns.

// An amount of work, as a number of nodes and moves to read.
pub type Work = Int where it >= 0

// The work that a job may still do. It spends as it goes, and stops soon after this is used up.
pub unique type Allowance { left: Work }

pub fn Allowance.of(work: Work) -> Allowance { Allowance { left: work } }

pub fn Allowance.spend(edit self, work: Work) { @left = max(@left - work, 0) }

pub fn Allowance.is_used_up(self) -> Bool { @left == 0 }
