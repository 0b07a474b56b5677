// Receives datagrams and answers them.
import net
import tasks
import server/rate
import ./calendar { Glance }
import ./config { Config }
import ./orders { Order, Orders, Verdict }
import ./protocol
import ./saver
import ./state_file { StateFile }
import ./station { Station }

// A report is many times the size of its poll, and a poll's address can be forged. This limits what
// can be aimed at any one machine, and keeps one display from crowding out the rest.
const polls = rate.Rate { name: "polls", n: 20, per: 1s, burst: 200 }

// A turn takes at most a second's worth of samples from the largest airfield, and a poll waits for
// just one turn, so that a flood at the sensors' address can't shut out the displays.
const samples_per_turn = config.max_runways * config.max_sensors_per_runway * 10
const max_wait_for_turn = 1s

shared port Airport = Station { record, report, orders, obey }

// A poll or an order can take thousands of times as long as a sample. So they stand back while the
// waiting samples are answered, or those would pile up and be lost.
shared port SensorsTurn = Turn { begin, end, coming_end }

type Turn { is_under_way: Bool = false, ended: tasks.Notify }

fn Turn.begin(edit self) { @is_under_way = true }

fn Turn.end(edit self) {
  @is_under_way = false
  @ended.wake_all()
}

fn Turn.coming_end(self) -> tasks.Notify? {
  if @is_under_way { @ended } else { none }
}

// Where orders arrive, and the file that keeps them.
pub data Tower { socket: net.Socket, state: Path }

// Returns when it's canceled, or when a socket fails. `saved` is what earlier runs were ordered.
pub fn serve(
  layout: Config,
  saved: Orders,
  sensors: net.Socket,
  displays: net.Socket,
  tower: Tower?,
) {
  proved require saved.fit(layout)

  // Any other use of the disk could hold up the samples and the polls.
  claim never uses files except [saver.save_on_thread]

  with Airport = Station(layout, saved, read_clocks()),
      SensorsTurn = Turn { ended: tasks.Notify.new() } {
    _ = tasks.race(
      // This comes first so that it runs in main's own task, as a save needs.
      () => if tower is some(given) {
        answer_orders(given, layout)
      } else {
        _ = tasks.sleep(forever)
      },
      () => answer_sensors(sensors),
      () => answer_displays(displays, has_tower: tower is not none),
    )
  }
}

fn answer_sensors(socket: net.Socket) {
  var next = List<u8>()
  receive_each(socket, (first, first_sender) => {
    SensorsTurn.begin()
    send_reply(socket, first_sender, answer_sensor(first))
    for _ in 1..samples_per_turn {
      next.clear()
      :ok(_, sender) = Udp.receive_now(socket, edit next, protocol.max_request_size) else break
      send_reply(socket, sender, answer_sensor(next))
    }

    SensorsTurn.end()
  })
}

fn answer_displays(socket: net.Socket, has_tower: Bool) {
  receive_each(socket, (datagram, sender) => {
    send_reply(socket, sender, answer_display(datagram, sender, has_tower))
  })
}

// This is the only task that changes the orders, so a verdict still stands after the wait to save.
fn answer_orders(tower: Tower, layout: Config) {
  var state = StateFile(tower.state)
  receive_each(tower.socket, (datagram, sender) => {
    send_reply(tower.socket, sender, answer_order(datagram, layout, edit state))
  })
}

fn let_samples_go_first() {
  _ = tasks.sleep(0s)  // This lets a turn begin, for samples that came during the last poll.
  if SensorsTurn.coming_end() is some(end) { _ = end.wait(max_wait_for_turn) }
}

fn read_clocks() -> Glance {
  before = Clock.monotonic()
  date = Clock.now()
  Glance { before, date, after: Clock.monotonic() }
}

fn receive_each(socket: net.Socket, handle: fn([u8], net.Peer)) {
  var datagram = List<u8>()
  while tasks.yield_now() {
    datagram.clear()
    match Udp.receive(socket, edit datagram, protocol.max_request_size) {
      :ok(_, sender) => handle(datagram, sender)
      :refused | :timed_out => {}
      :closed | :canceled | :malformed => return
    }
  }
}

// If this fails, it's like a reply that was lost.
fn send_reply(socket: net.Socket, to: net.Peer, reply: Text?) {
  if reply is some(text) { _ = Udp.reply(socket, to, text) }
}

fn answer_sensor(datagram: [u8]) -> Text? {
  match protocol.parse_reading(datagram) {
    :foreign => none
    :malformed => protocol.malformed_reply
    :valid(reading) => protocol.reading_reply(Airport.record(reading, read_clocks()))
  }
}

fn answer_display(datagram: [u8], sender: net.Peer, has_tower: Bool) -> Text? {
  endpoint = try sender.endpoint()
  if not rate.spend(polls, "{endpoint.address}", 1) { return none }
  match protocol.parse_poll(datagram) {
    :foreign => none
    :malformed => protocol.malformed_reply
    :valid(poll) => {
      let_samples_go_first()
      match Airport.report(poll.runway, read_clocks()) {
        some(report) => protocol.report_reply(poll, report, has_tower)
        none => protocol.unknown_runway_reply(poll)
      }
    }
  }
}

fn answer_order(datagram: [u8], layout: Config, edit state: StateFile) -> Text? {
  match protocol.parse_order(datagram) {
    :foreign => none
    :malformed => protocol.malformed_reply
    :valid(order) => {
      verdict = try carry_out(order, layout, edit state)
      protocol.order_reply(order, verdict, Airport.orders().last_number())
    }
  }
}

// Returns none if the state file may or may not hold the order, since either reply could be wrong.
fn carry_out(order: Order, layout: Config, edit state: StateFile) -> Verdict? {
  // What's saved is the outcome of this order, and only if it's acceptable.
  claim before saver.save_on_thread(_, earlier, later) {
    Airport.orders returned earlier
      and earlier.judge(order, layout) is :accepted
      and later.follow(earlier, order)
  }

  // It takes effect just when it's accepted, and only once it has been saved.
  claim before Airport.obey(_, _) { saver.save_on_thread returned :saved }
  claim (result is some(:accepted)) == (Airport.obey(order: order) called)

  // It's `not_saved` just when the file is known not to hold it, and unanswered just when in doubt.
  claim (result is some(:refused(:not_saved))) == (saver.save_on_thread returned :not_saved)
  claim (result is none) == (saver.save_on_thread returned :in_doubt)

  before = Airport.orders()
  verdict = before.judge(order, layout)
  if verdict is not :accepted { return verdict }
  match saver.save_on_thread(edit state, before, before.after(order)) {
    :saved => {}
    :not_saved => return :refused(:not_saved)
    :in_doubt => {
      Log.line("order {order.number} gets no reply, since the state file may or may not hold it")
      return none
    }
  }

  let_samples_go_first()
  Airport.obey(order, read_clocks())
  :accepted
}
