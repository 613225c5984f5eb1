// Values that the tests in several files draw.
import unix

pub table Signal | kind: unix.SignalKind {
  int            | :int
  term           | :term
  hup            | :hup
  kill           | :kill
}

pub type Tenths = Int where 1 <= it <= 40      // of a second
pub type LowRate = Int where 1 <= it <= 4      // requests a second
pub type Flakiness = Int where 10 <= it <= 60  // percent of requests
