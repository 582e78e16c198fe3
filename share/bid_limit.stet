// How many standing bids one cook may have on a meal. Each bid saves the whole meal again, so with
// no limit, bidding a cent at a time could fill the disk. Each cook has their own allowance, so
// that nobody can use up another's.
pub const max_bids_per_cook = 200
