// Sends messages from many channels through one byte stream, so that a large transfer doesn't hold
// up a short message.

pub module

must only panic explicitly

import ./damage
import ./lane
import ./message
import ./receiver
import ./sender
import ./wire

pub type Channel = message.Channel
pub type Kind = message.Kind
pub type Message = message.Message

pub type Abandoned = message.Abandoned
pub type Event = message.Event
pub type PieceSize = wire.PieceSize
pub type Share = lane.Share
pub type Sender = sender.Sender
pub type Ticket = sender.Ticket
pub type Receiver = receiver.Receiver
pub type Damage = damage.Damage
