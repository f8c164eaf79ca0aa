// Runs all the nodes over the simulated network, until nothing is left to happen. The same scenario
// and seed always give the same run.
import random
import ./history { Entry, Event }
import ./link { Packet }
import ./process { Effect, Process, Timer }
import ./protocol { Life, Node, source_life }
import ./roster { Roster }
import ./scenario { Scenario }
import ./sink { Output }

pub data Run { history: List<Entry>, outputs: List<Output>, traffic: Traffic }
pub data Traffic { sent: Size = 0, dropped: Size = 0, repeated: Size = 0 }

type Happening = delivery(Packet) | timer(Life, Timer) | kill(Node) | restart(Node)

// `order` keeps the happenings of one tick in the order that they were scheduled. The happening is
// boxed since it's large, and the agenda moves an entry many times.
data Scheduled { tick: Int, order: Size, happening: Box<Happening> }

fn is_earlier(a: Scheduled, b: Scheduled) -> Bool { (a.tick, a.order) < (b.tick, b.order) }

type World {
  scenario: read Scenario,
  rng: random.Rng,
  now: Int = 0,
  agenda: Heap<Scheduled> = Heap(),
  scheduled_count: Size = 0,
  running: Map<Life, Process> = Map(),
  down: Map<Node, Process> = Map(),
  roster: Roster = Roster.new(),  // The supervisor's, which is always up to date.
  history: List<Entry> = [],
  traffic: Traffic = Traffic {},
}

pub fn run(scenario: Scenario, seed: Int) -> Run {
  var world = World.new(scenario, seed)
  while world.advance() is some(happening) { world.happen(happening) }
  world.finish()
}

fn World.new(scenario: Scenario, seed: Int) -> World {
  var world = World { scenario, rng: random.new(seed) }
  for node in scenario.pipeline.nodes() {
    world.running[Life { node }] = Process.new(Life { node }, scenario.network.resend_interval())
  }

  for kill in scenario.kills { world.schedule(kill.tick, :kill(kill.node)) }
  for index, text in scenario.inputs {
    world.schedule(index * scenario.spacing, :timer(source_life, :alarm(:input(text))))
  }

  world
}

// Moves the clock on to the next happening, and takes that off the agenda.
fn World.advance(edit self) -> Happening? {
  Scheduled { tick, happening, .. } = try @agenda.pop(is_earlier)
  @now = tick
  take happening.value
}

fn World.finish(take self) -> Run {
  :sink(sink) = @running[Life { node: :sink }].role else panic("the sink's role is fixed")
  Run { outputs: sink.outputs, history: take @history, traffic: @traffic }
}

fn World.schedule(edit self, delay: Int, take happening: Happening) {
  @agenda.push(
    Scheduled { tick: @now + delay, order: @scheduled_count, happening: Box.of(happening) },
    is_earlier,
  )
  @scheduled_count += 1
}

fn World.happen(edit self, happening: Happening) {
  match happening {
    :delivery(packet) => if edit @running.get(packet.to) is some(process) {
      @apply(packet.to, process.on_packet(packet, @scenario.pipeline, @now))
    }
    :timer(life, timer) => if edit @running.get(life) is some(process) {
      @apply(life, process.on_timer(timer, @scenario.pipeline, @now))
    }
    :kill(node) => @kill(node)
    :restart(node) => @restart(node)
  }
}

fn World.kill(edit self, node: Node) {
  life = @roster.latest(node)
  process = @running.swap_remove(life) else return  // It's already down.
  @down[node] = process
  @note(:died(life))

  // The supervisor lets the node's last packets land first. If news of the death overtook a report,
  // a tracker would replay work that had been done.
  @schedule(@scenario.network.delay.longest + 1, :restart(node))
}

fn World.restart(edit self, node: Node) {
  var process = @down.swap_remove(node) else panic("a restart follows a death")
  life = Life { node, number: process.life.number + 1 }
  @roster.learn(life)
  @note(:restarted(life))
  @apply(life, process.restart(@roster, @scenario.pipeline))
  @running[life] = process
}

fn World.note(edit self, take event: Event) { @history.push(Entry { tick: @now, event }) }

fn World.apply(edit self, life: Life, take effects: List<Effect>) {
  for effect in take effects {
    match take effect {
      :transmit(packet) => @transmit(packet)
      :set_timer(ticks, timer) => @schedule(ticks, :timer(life, timer))
      :note(event) => @note(event)
    }
  }
}

fn World.transmit(edit self, packet: Packet) {
  delays = @scenario.network.carry(edit @rng)
  @traffic.sent += 1
  if delays.is_empty() { @traffic.dropped += 1 }
  if delays.size > 1 { @traffic.repeated += 1 }
  for delay in delays { @schedule(delay, :delivery(packet)) }
}
