// These tests run the real main on a simulated network, disk and clock.
import sha256
import tasks
import server/scenarios {
  checkpoint, kill, power_loss, send_sigterm, set_disk_fault, start, udp_connect_to, udp_listen_at,
  write_bytes,
}
import ./ridge { serve_line }
import ./samples { ospreys }
import ./spans
import ./state { Answer, Entry }
import ./status
import ./tally { Birds, Report, Tally }
import ./totals { Page, Query, Total }
import ./wire { Envelope, Reply, Request }

with scenarios

// A scene waits for port 8090, so that's the local one.
const serve_ann = serve_line("Ann") + " --local 8090"

fn with_peer(scene: fn()) {
  scenarios.run(main, settings: serve_ann.words().list(), () => {
    udp_connect_to("local", 8090)
    udp_connect_to("radio", 7400)
    scene()
  })
}

// Sends one packet, and returns the reply if there is one.
fn send(line: Str, id: Int, request: Request) -> Reply? {
  packet = write_bytes(line, wire.encode(Envelope { id, message: :request(request) }), 1s).bytes()
  envelope = try wire.decode(packet)
  expect envelope.id == id
  if envelope.message is :reply(reply) { reply } else { none }
}

fn sighting(birds: Birds) -> Request { :enter(Entry { kind: :sighting, subject: ospreys, birds }) }

fn correction(birds: Birds) -> Request {
  :enter(Entry { kind: :correction, subject: ospreys, birds })
}

test "confirmed sightings outlast a power failure" {
  with_peer(() => {
    expect send("local", 1, sighting(3)) == :entered(:counted(3))
    expect send("local", 2, sighting(4)) == :entered(:counted(7))
    power_loss()
    start([])
    expect send("local", 3, sighting(1)) == :entered(:counted(8))
  })
}

test "a repeated sighting counts once, even after a restart" {
  with_peer(() => {
    expect send("local", 1, sighting(3)) == :entered(:counted(3))
    expect send("local", 2, sighting(3)) == :entered(:counted(6))
    power_loss()
    start([])
    expect send("local", 1, sighting(3)) == :entered(:counted(3))
    expect send("local", 1, sighting(9)) == :entered(:id_in_use)
    expect send("local", 3, sighting(1)) == :entered(:counted(7))
  })
}

test "sightings and their copies that arrive together each count once" {
  with_peer(() => {
    for i in 0..4 { udp_connect_to("line-{i}", 8090) }

    replies =
      simulate(only: [], () => tasks.map_index(4, i => send("line-{i}", i % 2, sighting(5))))
    expect replies[0] == replies[2] and replies[1] == replies[3]
    expect send("local", 9, sighting(1)) == :entered(:counted(11))
  })
}

test "whatever fails while a sighting is saved, sending it again counts it once" {
  with_peer(() => {
    _ = simulate(() => send("local", 1, sighting(3)))
    udp_connect_to("retry", 8090)
    expect send("retry", 1, sighting(3)) == :entered(:counted(3))
    power_loss()
    start([])
    expect send("retry", 2, sighting(1)) == :entered(:counted(4))
  })
}

test "a correction lowers a count that was entered over several runs" {
  with_peer(() => {
    expect send("local", 1, sighting(3)) == :entered(:counted(3))
    power_loss()
    start([])
    expect send("local", 2, sighting(4)) == :entered(:counted(7))
    expect send("local", 3, correction(1)) == :entered(:counted(1))
    power_loss()
    start([])
    expect send("local", 4, sighting(1)) == :entered(:counted(2))
  })
}

test "a late copy of a correction doesn't undo newer sightings, even if it was refused" {
  with_peer(() => {
    expect send("local", 1, sighting(3)) == :entered(:counted(3))
    expect send("local", 2, correction(5)) == :entered(:count_is_lower(3))
    expect send("local", 3, correction(2)) == :entered(:counted(2))
    expect send("local", 4, sighting(10)) == :entered(:counted(12))
    expect send("local", 2, correction(5)) == :entered(:count_is_lower(3))
    expect send("local", 3, correction(2)) == :entered(:counted(2))
    expect send("local", 5, sighting(1)) == :entered(:counted(13))
  })
}

fn repeated_correction(birds: Birds) -> Request {
  :confirm_or_abandon(Entry { kind: :correction, subject: ospreys, birds })
}

test "a late copy of a correction is refused, once its observer has been told that it wasn't saved" {
  with_peer(() => {
    expect send("local", 1, sighting(5)) == :entered(:counted(5))
    expect send("local", 2, repeated_correction(3)) == :entered(:abandoned(5))
    expect send("local", 3, sighting(40)) == :entered(:counted(45))
    expect send("local", 2, correction(3)) == :entered(:abandoned(45))
    expect send("local", 2, repeated_correction(3)) == :entered(:abandoned(45))
  })
}

// The true answer to the repeat of a correction from 5 to 3.
fn answer_with(total: Int) -> Reply {
  :entered(if total == 3 { :counted(3) } else { :abandoned(5) })
}

test "if a correction and its repeat arrive together, the repeat's answer is true" {
  with_peer(() => {
    expect send("local", 1, sighting(5)) == :entered(:counted(5))
    for i in 0..2 { udp_connect_to("line-{i}", 8090) }

    requests: List<Request> = [repeated_correction(3), correction(3)]
    first = each(0, 1)
    replies = simulate(only: [], () => tasks.map_index(2, i => {
      send("line-{i}", 2, requests[(first + i) % 2])
    }))

    expect replies[first] == answer_with(ridge_total())
  })
}

test "whatever fails while a correction is saved, its repeat's answer outlasts a restart" {
  with_peer(() => {
    expect send("local", 1, sighting(5)) == :entered(:counted(5))
    _ = simulate(() => send("local", 2, correction(3)))
    udp_connect_to("retry", 8090)
    told = send("retry", 2, repeated_correction(3))
    if each(true, false) { power_loss() } else { kill() }
    start([])
    expect told == answer_with(ridge_total())
  })
}

test "a sighting that can't be saved is neither confirmed nor shown" {
  with_peer(() => {
    set_disk_fault(:full)
    expect send("local", 1, sighting(3)) == :maybe_saved
    expect send("local", 2, :totals(Query {})) == :totals(Page { totals: [], has_more: false })

    set_disk_fault(:ok)
    expect send("local", 3, sighting(4)) == :entered(:counted(4))
    expect send("local", 4, :totals(Query {}))
      == :totals(Page { totals: [Total { subject: ospreys, birds: 4 }], has_more: false })
  })
}

test "a sighting that would overflow its tally is refused" {
  with_peer(() => {
    expect send("local", 1, sighting(tally.max_birds)) == :entered(:counted(tally.max_birds))
    expect send("local", 2, sighting(1)) == :entered(:too_many)
  })
}

test "whatever fails while a closing is saved, sending it again gets the day's count" {
  with_peer(() => {
    expect send("local", 1, sighting(3)) == :entered(:counted(3))
    _ = simulate(() => send("local", 2, :close(ospreys.day)))
    udp_connect_to("retry", 8090)
    expect send("retry", 2, :close(ospreys.day)) == :entered(:counted(3))
    power_loss()
    start([])
    expect send("retry", 2, sighting(1)) == :entered(:id_in_use)
    expect send("retry", 3, sighting(1)) == :reopened(:counted(4))
  })
}

test "the repeat of an entry that opened a day gets a reply that an older command can read" {
  with_peer(() => {
    expect send("local", 1, :close(ospreys.day)) == :entered(:counted(0))
    expect send("local", 2, sighting(3)) == :reopened(:counted(3))
    expect send("local", 2, sighting(3)) == :entered(:counted(3))
  })
}

test "a closing and a sighting that arrive together leave the day closed only if it covers that" {
  with_peer(() => {
    for i in 0..2 { udp_connect_to("line-{i}", 8090) }

    requests: List<Request> = [:close(ospreys.day), sighting(5)]
    first = each(0, 1)
    replies = simulate(only: [], () => tasks.map_index(2, i => {
      send("line-{i}", (first + i) % 2, requests[(first + i) % 2])
    }))

    is_closed = replies[first] == :entered(:counted(5))
    expect is_closed or replies[first] == :entered(:counted(0))
    expect replies[1 - first]?.answer()
      == Answer { outcome: :counted(5), has_reopened: not is_closed }

    key = status.LineKey { day: ospreys.day, observer: "ann" }
    lines: List<status.Line> = [status.Line { key, birds: 5, is_closed }]
    expect send("local", 9, :status(status.Query {}))
      == :status(status.Page { lines, has_more: false })
  })
}

test "a packet that isn't a request gets no reply" {
  with_peer(() => {
    request = wire.encode(Envelope { id: 1, message: :request(sighting(1)) })
    reply = wire.encode(Envelope { id: 1, message: :reply(:maybe_saved) })
    for packet in [reply, copy request[..request.size - 1], request + [0], copy "hello".bytes] {
      expect write_bytes("local", packet, 1s).bytes().is_empty()
    }
  })
}

// ## The radio side

fn request_packet(request: Request) -> List<u8> {
  wire.encode(Envelope { id: 1, message: :request(request) })
}

fn signed(packet: [u8], key: Str = samples.test_key) -> List<u8> {
  concat([packet, sha256.hmac(key, packet).to_send()])
}

fn is_ignored(line: Str, packet: [u8]) -> Bool { write_bytes(line, packet, 1s).bytes().is_empty() }

fn offer(seen: Birds, withdrawn: Birds) -> List<u8> {
  request_packet(:offer([Report { key: (ospreys, "bo", 1), tally: Tally { seen, withdrawn } }]))
}

fn ridge_total() -> Int {
  some(:totals(page)) = send("radio", 1, :totals(Query {})) else panic("anyone gets the totals")
  page.totals.sum(total => total.birds)
}

test "a neighbor's old, higher count doesn't override its correction, even after a restart" {
  with_peer(() => {
    accepted = signed(wire.encode(Envelope { id: 1, message: :reply(:accepted) }))
    expect write_bytes("radio", signed(offer(50, withdrawn: 45)), 1s).bytes() == accepted
    power_loss()
    start([])
    expect write_bytes("radio", signed(offer(50, withdrawn: 0)), 1s).bytes() == accepted
    expect ridge_total() == 5
  })
}

test "gossip is ignored without the right signature, and entries are ignored on the radio" {
  with_peer(() => {
    var damaged = signed(offer(5, 0))
    damaged[12] ^= 1
    expect is_ignored("radio", damaged)
    expect is_ignored("radio", offer(5, 0)) and is_ignored("local", offer(5, 0))
    expect is_ignored("radio", signed(offer(5, 0), "another ridge's key"))
    expect is_ignored("radio", request_packet(:compare(spans.Span {}, 1)))
    expect is_ignored("radio", request_packet(sighting(1)))
    expect is_ignored("radio", signed(request_packet(sighting(1))))
    expect is_ignored("radio", request_packet(:close(ospreys.day)))
    expect is_ignored("radio", signed(request_packet(:close(ospreys.day))))
    expect is_ignored("radio", request_packet(repeated_correction(1)))
    expect is_ignored("radio", signed(request_packet(repeated_correction(1))))
    expect ridge_total() == 0
  })
}

test "a probe is answered once, but any other request as often as it comes" {
  with_peer(() => {
    request = each(wire.probe, :compare(spans.Span {}, 1))
    packet = signed(request_packet(request))
    expect not is_ignored("radio", packet)
    expect is_ignored("radio", packet) == (request == wire.probe)
  })
}

// Returns the next packet that the peer sends to its neighbor.
fn reply_to_peer(reply: [u8]) -> Envelope {
  packet = write_bytes("neighbor", reply, 5s).bytes()
  wire.decode(packet[..packet.size - 32]) else panic("the peer gossips")
}

test "a neighbor's reply counts only if it's signed, and answers the request" {
  settings = serve_ann.words().list() + ["--neighbor", "127.0.0.1:9000"]
  scenarios.run(main, settings: settings, () => {
    udp_connect_to("radio", 7400)
    udp_listen_at("neighbor", 9000)

    // The first request came before anything listened, and is sent again once a probe is answered.
    probe = reply_to_peer([])
    expect probe.message == :request(:offer([]))
    request = reply_to_peer(signed(wire.encode(Envelope { ..probe, message: :reply(:accepted) })))
    expect request.message is :request(:compare(_, _))
    id = request.id

    is_signed = each(true, false)
    reply_id = each(id, id + 1)
    report = Report { key: (ospreys, "bo", 1), tally: Tally { seen: 5 } }
    reply = wire.encode(Envelope { id: reply_id, message: :reply(:compared(:reports([report]))) })
    _ = write_bytes("neighbor", if is_signed { signed(reply) } else { reply }, 1s)
    expect ridge_total() == if is_signed and reply_id == id { 5 } else { 0 }
  })
}

test "a request for totals or the status is ignored unless it's as large as any reply" {
  with_peer(() => {
    packet = request_packet(each<Request>(:totals(Query {}), :status(status.Query {})))
    expect packet.size == wire.max_packet_size and not is_ignored("radio", packet)
    expect is_ignored("radio", packet[..packet.size - 1])
  })
}

test "a peer stops cleanly when it's told to" {
  with_peer(() => {
    since = checkpoint()
    send_sigterm()
    expect since.exit_codes() == [0]
  })
}
