// Who is connected. A node that dials in again may have several sessions at once:
// - each is *open* until its lines have all been handled, or the run is reset;
// - the oldest that's open has the *turn*, and only it may send;
// - the newest is *current*, and may receive once it has the turn too.
import ./message { Word }
import ./wakeups { change_for, news_for, run_changed }

// One connection's hold on a node's name. A crash has a session too, with no connection.
pub data Session { name: Word, number: Int }

pub type Sessions {
  pub readonly current: Map<Word, Int> = Map(),  // for each name that has dialed in
  pub readonly open: Map<Word, List<Int>> = Map(),  // oldest first
  pub readonly ready: Set<Word> = Set(),  // the nodes that will take a message without delay
  pub readonly last_number: Int = 0,
}
  claim every _, number in @current { number <= @last_number }
  claim every _, numbers in @open {
    every j in 0..numbers.size {
      numbers[j] <= @last_number and every i in 0..j { numbers[i] < numbers[j] }
    }
  }

pub fn Sessions.new() -> Sessions { Sessions {} }

pub fn Sessions.is_open(self, session: Session) -> Bool {
  @open.get(session.name) is some(numbers) and numbers.has(session.number)
}

pub fn Sessions.has_turn(self, session: Session) -> Bool {
  claim result
    == (@open.get(session.name) is some(numbers)
      and numbers.has(session.number)
      and every number in numbers { session.number <= number })

  @open.get(session.name) is some(numbers) and numbers.first() == session.number
}

pub fn Sessions.is_current(self, session: Session) -> Bool {
  @current.get(session.name) == session.number
}

pub fn Sessions.may_receive(self, session: Session) -> Bool {
  @is_current(session) and @has_turn(session)
}

pub fn Sessions.join(edit self, name: Word) -> Session {
  session = @take_over(name)
  @current[name] = session.number
  session
}

// Opens a session behind the name's others, and tells those that they have ended. Unlike `join`, it
// doesn't count the name as one that has dialed in.
pub fn Sessions.take_over(edit self, name: Word) -> Session {
  @last_number += 1
  if @current.get(name) is some(older) {
    @set_ready(Session { name, number: older }, false)
    change_for(older).wake_all()
    @current[name] = @last_number
  }

  @open.get_or_insert(name, []).push(@last_number)
  news_for(name).wake_all()
  Session { name, number: @last_number }
}

// Closes a session, and gives the next its turn.
pub fn Sessions.leave(edit self, session: Session) {
  @set_ready(session, false)
  edit numbers = @open.get(session.name) else return
  numbers.retain(number => number != session.number)
  if numbers.first() is some(next) {
    change_for(next).wake_all()
  } else {
    @open.swap_remove(session.name)  // No quota limits the names that may be crashed.
  }
}

pub fn Sessions.set_ready(edit self, session: Session, is_ready: Bool) {
  if not @is_current(session) { return }
  if is_ready {
    _ = @ready.add(session.name)
  } else if @ready.swap_remove(session.name) {
    run_changed.wake_all()
  }
}

pub fn Sessions.close_all(edit self) {
  for _, numbers in @open {
    for number in numbers { change_for(number).wake_all() }
  }

  // The numbers go on, so that a session from the old run can't pass for one from the new.
  self = Sessions { last_number: @last_number }
}
