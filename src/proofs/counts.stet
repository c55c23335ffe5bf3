// The terms in which the state and the feed state their claims about running counts.
//
// A feed only sees the state now and then. Each look leaves a count equal to the finds in its
// branch, and each save until the next look keeps it accounted for.
part of state

import ../agreement { has_enough_support }

pub spec fn State.finds_in_branch(self, branch: [Name], quorum: Int, family: Tree) -> Int {
  @finds.sum(find => Int(has_enough_support(branch, counted(find, family), quorum)))
}

// Whether every change that came after `position` is still listed.
pub spec fn State.has_changes_after(self, position: Int) -> Bool {
  every number in position + 1..=@latest_change { @changes.row(number) is not none }
}

// The finds that enter a branch, less those that leave it, in the changes after `from` up to `to`.
pub spec fn State.net_entries(self, branch: [Name], quorum: Int, from: Int, to: Int) -> Int {
  decreases to - from

  if to <= from { return 0 }
  last = if @changes.row(to) is some(change) { change.net_entries(branch, quorum) } else { 0 }
  @net_entries(branch, quorum, from, to - 1) + last
}

// Whether a subscription that has followed the changes up to `position` will have the right count
// once it follows the rest. One that can't, as some are gone, has to be cut off.
pub spec fn State.accounts_for(
  self,
  subscription: Subscription,
  position: Int,
  family: Tree,
) -> Bool {
  (branch, quorum) = (subscription.branch, subscription.quorum)
  position <= @latest_change
    and if @has_changes_after(position) {
      subscription.count + @net_entries(branch, quorum, position, @latest_change)
        == @finds_in_branch(branch, quorum, family)
    }
}

// Whether every subscription that was accounted for `earlier` still is.
spec fn State.keeps_counts_of(self, earlier: State, family: Tree) -> Bool {
  every subscription: Subscription {
    every position: Int {
      if earlier.accounts_for(subscription, position, family) {
        @accounts_for(subscription, position, family)
      }
    }
  }
}

// A count that has followed every change is accounted for just when it's right.
pub proof fn State.accounts_for_a_true_count(self, subscription: Subscription, family: Tree) {
  claim @accounts_for(subscription, @latest_change, family)
    == (subscription.count == @finds_in_branch(subscription.branch, subscription.quorum, family))
}

// ## For a listing, which goes through the finds one at a time

pub spec fn rows_in_branch(
  rows: SpecMap<Name, Find>,
  branch: [Name],
  quorum: Int,
  family: Tree,
) -> Int {
  rows.entry_list().sum(it => Int(has_enough_support(branch, counted(it.value, family), quorum)))
}

pub proof fn one_row_less(
  rows: SpecMap<Name, Find>,
  label: Name,
  branch: [Name],
  quorum: Int,
  family: Tree,
) {
  claim if rows.get(label) is some(find) {
    rows_in_branch(rows.without(label), branch, quorum, family)
      == rows_in_branch(rows, branch, quorum, family)
        - Int(has_enough_support(branch, counted(find, family), quorum))
  }
}

pub proof fn State.finds_are_counted_row_by_row(self, branch: [Name], quorum: Int, family: Tree) {
  claim @finds_in_branch(branch, quorum, family)
    == rows_in_branch(@finds.contents(), branch, quorum, family)

  unfold @finds.sum(find => Int(has_enough_support(branch, counted(find, family), quorum)))
}

// Whether these labels are in order, and include every find with an opinion in support of the
// branch.
pub spec fn State.are_all_suggested(self, labels: [Name], branch: [Name], family: Tree) -> Bool {
  (every i in 0..labels.size {
    every j in 0..i { labels[j] < labels[i] }
  })
    and every label: Name {
      if @counted_for(label, family).any(opinion => opinion.starts_with(branch)) {
        labels.has(label)
      }
    }
}

pub proof fn no_rows_in_branch(
  rows: SpecMap<Name, Find>,
  branch: [Name],
  quorum: Quorum,
  family: Tree,
) {
  require every label: Name {
    rows.get(label) is not some(find) or not counted(find, family).any(it => it.starts_with(branch))
  }

  claim rows_in_branch(rows, branch, quorum, family) == 0
}
