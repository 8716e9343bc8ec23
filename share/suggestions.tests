// No director is offered these two. Tests use them where counts would only get in the way.
pub const typed_occupancy = Definition { ..occupancy, ratio: none }
pub const typed_complaints = Definition { ..complaints, ratio: none }
