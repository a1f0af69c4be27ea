// The two ways to book a request of which some is oversold. Neither lowers its share.
pub type OfferKind =
  | every_day       // the first offer, of the kinds of visitor who have room on all of its days
  | around_clashes  // the second offer, of each visitor-day that has room
