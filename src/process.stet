// One node: its role, on top of its link. All that it does comes back as effects.
import ./action { Action, Alarm }
import ./context { Context }
import ./history { Event }
import ./link { Link, Packet }
import ./pipeline { Pipeline }
import ./protocol { Letter, Life, Node, Notice }
import ./role { Role }
import ./roster { Roster }

pub type Timer = resend(serial: Size) | tell_trackers | alarm(Alarm)
pub type Effect = transmit(Packet) | set_timer(ticks: Int, Timer) | note(Event)

pub type Process {
  pub readonly life: Life,
  pub readonly role: Role,
  roster: Roster,
  link: Link,
  resend_interval: Int,  // How many ticks to wait for a receipt. It's longer than any round trip.
}

pub fn Process.new(life: Life, resend_interval: Int) -> Process {
  Process {
    life,
    role: Role.new(life),
    roster: Roster.new(),
    link: Link.new(life),
    resend_interval,
  }
}

// Begins a node's next life with the supervisor's roster, and announces that to every other node.
pub fn Process.restart(edit self, roster: Roster, pipeline: Pipeline) -> List<Effect> {
  @life = roster.latest(@life.node)
  @role.restart(@life)
  @roster = roster
  @link = Link.new(@life)

  // The trackers are told last. Otherwise the replays that they ask for could be sent straight back
  // to the dead life, by nodes that haven't heard yet.
  @announce(pipeline.nodes().filter(node => node is not :tracker(_)))
    + [Effect.set_timer(@resend_interval, :tell_trackers)]
}

fn Process.announce(edit self, audience: [Node]) -> List<Effect> {
  notices = audience
    .filter(node => node != @life.node)
    .map(node => Action.send(:restarted(Notice { started: @life, to: @roster.latest(node) })))
  @perform(notices)
}

pub fn Process.on_packet(edit self, packet: Packet, pipeline: Pipeline, now: Int) -> List<Effect> {
  match packet.content {
    :receipt => {
      @link.on_receipt(packet.serial)
      []
    }
    :letter(letter) => {
      if letter is :restarted(notice) { @roster.learn(notice.started) }
      actions = @role.on_letter(letter, Context { pipeline, roster: @roster, now })
      [Effect.transmit(packet.receipt())] + @perform(actions)
    }
  }
}

pub fn Process.on_timer(edit self, timer: Timer, pipeline: Pipeline, now: Int) -> List<Effect> {
  match timer {
    :resend(serial) => @transmit(@link.resend(serial, @roster) else return [])
    :tell_trackers => @announce(pipeline.nodes().filter(node => node is :tracker(_)))
    :alarm(alarm) => @perform(@role.on_alarm(alarm, Context { pipeline, roster: @roster, now }))
  }
}

spec fn is_sent(letter: Letter, effects: [Effect]) -> Bool {
  any effect in effects {
    effect is :transmit(packet) and packet.carries(letter) and any other in effects {
      other is :set_timer(_, :resend(serial)) and serial == packet.serial
    }
  }
}

fn Process.perform(edit self, take actions: List<Action>) -> List<Effect> {
  // Each letter goes out in a packet, with a timer for sending it again.
  claim every action in old actions {
    if action is :send(letter) { is_sent(letter, result) }
  }

  var effects = List<Effect>()
  for action in take actions {
    match take action {
      :send(letter) => effects.append(@transmit(@link.send(letter)))
      :set_alarm(ticks, alarm) => effects.push(:set_timer(ticks, :alarm(alarm)))
      :note(event) => effects.push(:note(event))
    }
  }

  effects
}

fn Process.transmit(self, take packet: Packet) -> List<Effect> {
  serial = packet.serial
  [:transmit(packet), :set_timer(@resend_interval, :resend(serial))]
}
