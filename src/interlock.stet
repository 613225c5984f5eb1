// Keeps a request to arm or fire from leaving after an abort. It looks as the request is written,
// since the run may have been suspended in any earlier wait, even for its connection.
import net { Conn, Net }
import ./abort
import ./gun

pub data Interlock {}

// Whether these bytes begin a request to arm or fire. A disarm has to get through.
fn is_dangerous(bytes: [u8]) -> Bool {
  target = bytes.strip_prefix("POST ") else return false
  gun.arms_or_fires(target.cut(' ').0.cut('?').0)
}

pub Interlock is Net {
  fn write(self, c: Conn, bytes: [u8]) -> Net.write {
    if is_dangerous(bytes) and abort.has_come() { :canceled } else { Net.write(c, bytes) }
  }

  // `write_pieces`, `write_counted` and `write_some` need no guard, since the HTTP client starts
  // every request with one `write` of its whole head. Its documentation doesn't promise that, so
  // interlock.tests checks it.
  forward listen,
    listen_as,
    accept,
    connect,
    connect_public,
    read,
    write_pieces,
    write_counted,
    read_some,
    peek,
    write_some,
    wait_for_any,
    wait_for_close,
    bytes_written,
    unacked_bytes,
    peer_key,
    cancel_on_close,
    shutdown,
    cancel_holder,
    close,
    reset_on_close,
    is_open,
    keep_open,
    attach_to_task
}
