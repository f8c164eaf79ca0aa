// Delivers letters at least once: each is sent again until a receipt comes, or its recipient is
// known to be dead. Repeats aren't filtered out here, since every rule above has to bear them.
import ./protocol { Letter, Life }
import ./roster { Roster }

pub type Content = letter(Letter) | receipt
pub data Packet { from: Life, to: Life, serial: Size, content: Content }

pub fn Packet.receipt(self) -> Packet {
  Packet { from: @to, to: @from, serial: @serial, content: :receipt }
}

pub spec fn Packet.carries(self, letter: Letter) -> Bool {
  @content == :letter(letter) and @to == letter.recipient()
}

pub type Link { life: Life, last_serial: Size = 0, unconfirmed: Map<Size, Packet> = Map() }
  claim every serial, packet in @unconfirmed { serial == packet.serial and serial <= @last_serial }

pub fn Link.new(life: Life) -> Link { Link { life } }

pub fn Link.send(edit self, take letter: Letter) -> Packet {
  claim result.carries(old letter) and result.from == @life
  claim @unconfirmed.get(result.serial) == result
  claim every serial, packet in old @unconfirmed { @unconfirmed.get(serial) == packet }

  @last_serial += 1
  to = letter.recipient()
  packet = Packet { from: @life, to, serial: @last_serial, content: :letter(letter) }
  @unconfirmed[packet.serial] = packet
  packet
}

pub fn Link.on_receipt(edit self, serial: Size) {
  claim every other, packet in old @unconfirmed {
    if other == serial { not @unconfirmed.has(other) } else { @unconfirmed.get(other) == packet }
  }

  @unconfirmed.swap_remove(serial)
}

// Returns the packet if it has to be sent again.
pub fn Link.resend(edit self, serial: Size, roster: Roster) -> Packet? {
  // It only gives up on a packet whose recipient is dead.
  claim every other, packet in old @unconfirmed {
    roster.is_dead(packet.to)
      or (@unconfirmed.get(other) == packet and (other != serial or result == packet))
  }

  packet = copy try @unconfirmed.get(serial)
  if not roster.is_dead(packet.to) { return packet }
  @unconfirmed.swap_remove(serial)
  none
}
