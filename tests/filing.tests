// Files items as a user would, from nothing but the receipts and the merges.
import landmarks { Merge, Receipt }

// The numbers of the items that are filed under each landmark's number.
pub data Files { under: Map<Int, List<Int>> = Map() }

pub fn Files.follow_receipt(edit self, receipt: Receipt) {
  @under.get_or_insert(receipt.landmark, []).push(receipt.number)
  if receipt.outcome is :grew(merges) {
    for merge in merges {
      // A new item that's merged was filed straight under its heir.
      if merge.departing == receipt.number { expect merge.count == 1 } else { @follow_merge(merge) }
    }
  }
}

pub fn Files.follow_merge(edit self, merge: Merge) {
  moved = @under.swap_remove(merge.departing) else panic("a landmark had no files")
  expect merge.count == moved.size
  @under[merge.heir].extend(moved)
}
