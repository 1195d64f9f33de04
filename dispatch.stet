// Divides electricity demand among generators and flexible loads, by finding the price at which
// their responses balance.

pub module

import ./participants

pub type Kw = participants.Kw
pub type Price = participants.Price
pub type Segment = participants.Segment
pub type Generator = participants.Generator
pub type Load = participants.Load
pub type Flaw = participants.Flaw
pub type BadParticipant = participants.BadParticipant
