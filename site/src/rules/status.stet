// A kite is held by a friend, flying, or down in the grass. Between launches it goes through these
// only in that order.
pub type Status = held | flying | down
