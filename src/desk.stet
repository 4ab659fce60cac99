// Carries questions to a watch, and its answers back, through a socket in the state folder.
//
// To connect is to ask, so the watch never has to read anything that an asker wrote. It sends any
// number of `not_yet` bytes, then `here_it_is` and the answer, and closes the connection.
import bytes
import conns { Conns }
import error
import io
import net
import sockets { Sockets }
import system
import tasks
import unix
import ./access
import ./answer { Answer }
import ./kernel { Kernel }
import ./procfs
import ./releases { Releases }
import ./state
import ./survey { Finding }
import ./workers { Identity, Pid, Ticks }

const not_yet: u8 = 0
const here_it_is: u8 = 1

// A socket's path has to be short unless it's absolute. So a relative one is only used where the
// folders above the working one can't be entered.
fn socket_in(folder: Path) -> Path {
  real = system.any_path(io.real_path(folder))
  is_reachable = io.exists(real) catch _ { false }
  if is_reachable { "{real}/halfold.sock" } else { "{folder}/halfold.sock" }
}

// `asked` is when the watch took the question, and so is never too early.
pub type Question { connection: Int, asked: Ticks }

// The watch's end. Nothing here waits for any one asker. However the watch ends, it has to `close`
// this, which removes the socket.
pub unique type Desk {
  pub readonly opened: Ticks,
  socket: Path,
  listener: net.Conn,
  connections: Conns<Int>,
  connection_count: Int = 0,
  questions: List<Question> = [],
  next_word: MonotonicTime,
  askers: Set<Identity> = Set(),  // A waiting one is still here between its questions.
} must finish

// The listener needs descriptors for its events, and would lose them if askers took them all.
fn max_connections() -> Size {
  :ok(limit, _) = unix.Process.resource_limit(:files) else panic("Linux always gives this limit")
  Size(limit / 2)
}

// The folder decides who can reach the socket. But reaching it takes only permission to enter, so
// if that's all that some users have, the socket is kept for the watch's own.
fn socket_mode(folder: io.Folder) -> Int {
  if access.can_some_only_enter(folder) { 0o600 } else { 0o666 }
}

unique type UsualUmask { mask: Int } cleanup unix.ProcessControl.umask(mask)

// The socket gets its mode as it's made. Afterwards, a user who can write to the folder could have
// put a link to any other file in its place.
fn listen_with_mode(socket: Path, mode: Int) -> net.Conn {
  _usual = UsualUmask { mask: unix.ProcessControl.umask(0o777 & ~mode) }
  net.listen_at(socket)
}

// The caller has to hold the folder's lock.
pub fn Desk.open(folder: Path, releases: Releases) -> Desk {
  socket = socket_in(folder)
  state.refuse_if_in_release(socket, releases)
  opened = io.Folder.open_to_read(folder)
  mode = socket_mode(opened)
  inherits_a_list = access.hands_down_a_list(opened)
  listener = listen_with_mode(socket, mode)

  // Connecting takes permission to write, which a list that's meant for files may not give.
  if inherits_a_list {
    Kernel.reset_own_socket(system.raw_name_bytes(socket.display()), mode) catch e {
      Log.line("halfold: other users may not be able to ask this watch: {e}")
    }
  }

  connections = Conns<Int>.new(conns.Limits {
    max_unsent_bytes: system.no_limit,
    max_connections: max_connections(),
    idle_timeout: forever,
    write_timeout: forever,
  })

  Desk { opened: procfs.ticks(), socket, listener, connections, next_word: Clock.monotonic() }
}

// The longest that a stream of questions may put off the watch's other work.
const longest_intake = 50ms

// Sends what it can and takes new questions, until one comes or the time is up.
pub fn Desk.wait(edit self, time: Duration) {
  var count = @connection_count
  @exchange(time)

  // Each exchange takes only one question, and those that are waiting should share one answer.
  deadline = Clock.monotonic() + longest_intake
  while @connection_count > count and Clock.monotonic() < deadline {
    count = @connection_count
    @exchange(0s)
  }
}

fn Desk.exchange(edit self, time: Duration) {
  tasks.limit_waits(time, () => @connections.wait_and_accept([@listener.id()]))
  while @connections.next() is some(event) {
    match take event {
      :accepted(connection, _) => @take_question(connection)
      :read_closed(connection) => @connections.abort(connection)
      :closed(connection, _) => @questions.retain(question => question.connection != connection)
      :data(_, _) | :writable(_) => {}
    }
  }
}

fn asker_at(connection: net.Conn) -> Identity? {
  :known(peer) = Sockets.peer_credentials(connection) else return none
  procfs.find(try Pid.of(peer.process))?.identity()
}

fn Desk.take_question(edit self, take connection: net.Conn) {
  if asker_at(connection) is some(asker) { @askers.add(asker) }
  @connection_count += 1
  if @connections.add(@connection_count, connection) {
    @questions.push(Question { connection: @connection_count, asked: procfs.ticks() })
  }
}

pub fn Desk.has_questions(self) -> Bool { not @questions.is_empty() }

pub fn Desk.questions_before(self, time: Ticks) -> List<Question> {
  @questions.filter(question => question.asked < time)
}

// --tree or --name may choose an asker too, and it shouldn't show up in the answers.
pub fn Desk.without_askers(self, findings: [Finding]) -> List<Finding> {
  // Connecting can't hide a worker that has used a release.
  claim every finding in findings { finding.verdict is :unseen or result.has(finding) }
  claim every finding in result { findings.has(finding) }

  findings.filter(
    finding => finding.verdict is not :unseen or not @askers.has(finding.process.identity())
  )
}

const time_between_words = 100ms

// Takes new questions without waiting, and tells the askers that the watch is still working on
// their answers.
pub fn Desk.keep_in_touch(edit self) {
  if Clock.monotonic() < @next_word { return }
  for question in @questions { _ = @connections.send(question.connection, [not_yet]) }
  @wait(0s)
  @next_word = Clock.monotonic() + time_between_words
}

pub fn message_for(answer: Answer) -> List<u8> { concat([[here_it_is], bytes.encode(answer)]) }

// Answers those of these questions whose askers haven't left.
pub fn Desk.answer(edit self, questions: [Question], message: [u8]) {
  for question in @questions {
    if not questions.has(question) { continue }
    _ = @connections.send(question.connection, message)
    @connections.close(question.connection)
  }

  @questions.retain(question => not questions.has(question))
  @askers.retain(asker => procfs.is_running(asker))
}

// Hangs up on the askers. A socket that's left behind does no harm, since nothing listens there.
pub fn Desk.close(take self, releases: Releases) {
  Desk { socket, listener: _listener, connections: _connections, .. } = take self
  {
    state.refuse_if_in_release(socket, releases)
    io.remove(socket, durable: false)
  } catch _ {}
}

const longest_silence = 10s

fn shown(folder: Path) -> LogLine { system.unquoted_line(folder.display()) }

fn no_watch(folder: Path) -> error.Error { error.other("no watch is using {shown(folder)}") }

pub fn no_answer(folder: Path) -> error.Error {
  error.other("the watch that's using {shown(folder)} didn't answer")
}

// Trying the folder's lock instead could keep a watch from starting.
fn connect(folder: Path) -> net.Conn {
  _ = io.Folder.open_to_read(folder) catch io.Error { reason: :missing | :not_folder, .. } {
    fail no_watch(folder)
  }

  match Net.connect(net.socket_at(socket_in(folder)), 0) {
    :ok(connection) => connection
    :refused(:not_listening) => fail no_watch(folder)
    :timed_out => fail no_answer(folder)
    else => fail error.other("can't connect to the socket in {shown(folder)}")
  }
}

fn answer_in(received: [u8]) -> Answer? { bytes.try_decode<Answer>(try received.cut(here_it_is).1) }

// The asker's end: asks once, and waits for the answer.
pub fn fetch(folder: Path) -> Answer {
  connection = connect(folder)
  var received = List<u8>()
  loop {
    match tasks.limit_waits(longest_silence, () => Net.read(connection, edit received, 1 << 16)) {
      :ok(_) => {}
      :closed => return answer_in(received) else fail no_answer(folder)
      :timed_out | :canceled | :malformed => fail no_answer(folder)
    }
  }
}
