// Delivers letters at least once: each is sent again until a receipt comes, or its recipient is
// known to be dead. Repeats aren't filtered out here, since every rule above has to bear them.
import ./protocol { Letter, Life }
import ./roster { Roster }

pub type Content = letter(Letter) | receipt
pub data Packet { from: Life, to: Life, serial: Size, content: Content }

pub fn Packet.receipt(self) -> Packet {
  Packet { from: @to, to: @from, serial: @serial, content: :receipt }
}

pub type Link { life: Life, last_serial: Size = 0, unconfirmed: Map<Size, Packet> = Map() }

pub fn Link.new(life: Life) -> Link { Link { life } }

pub fn Link.send(edit self, take letter: Letter) -> Packet {
  @last_serial += 1
  to = letter.recipient()
  packet = Packet { from: @life, to, serial: @last_serial, content: :letter(letter) }
  @unconfirmed[packet.serial] = packet
  packet
}

pub fn Link.on_receipt(edit self, serial: Size) { @unconfirmed.swap_remove(serial) }

// Returns the packet if it has to be sent again.
pub fn Link.on_timeout(edit self, serial: Size, roster: Roster) -> Packet? {
  packet = copy try @unconfirmed.get(serial)
  if not roster.is_dead(packet.to) { return packet }
  @unconfirmed.swap_remove(serial)
  none
}
