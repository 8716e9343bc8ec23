// The measures that a director can add with one press.
import ./measure { Definition, Ratio }

pub const occupancy = Definition {
  name: "Occupancy",
  unit: "%",
  ratio: Ratio { top: "room nights sold", bottom: "room nights available" },
}

pub const guest_rating = Definition { name: "Guest rating", lowest: 1, highest: 10 }

pub const complaints = Definition {
  name: "Complaints per 100 stays",
  better: :lower,
  ratio: Ratio { top: "complaints", bottom: "stays" },
}

pub const direct_bookings = Definition { name: "Direct bookings", unit: "%", precision: :whole }

pub const room_turnaround = Definition {
  name: "Room turnaround",
  unit: "min",
  better: :lower,
  precision: :whole,
  lowest: 1,
  highest: 240,
}

pub const all: List<Definition> = [
  occupancy,
  guest_rating,
  complaints,
  direct_bookings,
  room_turnaround,
]
