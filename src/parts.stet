// Splits a study's campaigns into parts for the cores. The split doesn't depend on how many cores
// there are, so the sums don't either.

// Returns the number of each part's first campaign, and then the end of the last part. The parts
// are whole batches, except perhaps the last, and there are at most `max_parts` of them.
pub fn bounds(campaigns: Size, batch_size: Int, max_parts: Int) -> List<Size> {
  require batch_size > 0, max_parts > 0

  claim result.first() == 0 and result.last() == campaigns
  claim every at in 1..result.size { result[at - 1] <= result[at] }

  part_size = max(campaigns.ceil_div(max_parts), 1).round_up(batch_size)
  var all = List<Size>()
  for first in 0..campaigns by part_size { all.push(first) }
  all.push(campaigns)
  all
}
